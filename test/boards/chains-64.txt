TUNUMQAHQEIPAAAAAAAEFgMjCAAEBQJhAQAECgNqBwAEKAJjAQEECgNiBwEEFgN3CAEELwNLBwIEBQN1CAIEFwIpAQIEPwNiBwMEDgJvAQMEBAMuCAMEMQJqAQQEEwMPCAQEBwMNBwQELANdBwUEBAN0CAUECAJrAQUEQwMWBwYDdQgGBBUCJAEGBEUDbAgHBAQDDAcHBAcCBAEHBDUDbAgIBA4CdAEIBAYDaAcIBD8CbgEJBAMDFAcJAwQICQUe
TUNUMQEHQEIPAAAAAAAEAgJ0AgAEGANlAAAEMwNnAAEEHwJ7AgEEPwIXAgIEDwMrAAIESgIXAgMEAgNzAAMENQJMAgQDbgAEBFUDbgAFBAMCcwIFBFQCRgIGBAEDKAAGBEUCOwIHBAwDBwAHBDYCRgIIBA0DdgAIBEQCVwIJBAEDcQAJBRQ=
TUNUMQIHQEIPAAAAAAAEAgN3AQAEHwJrAwAEMAIfAwEEGgN9AQEEMwIzAwIECwMZAQIEWgMZAQMECAJOAwMEMANQAQQEHgJfAwQEOgN2AQUCKAMFBFQDSQEGBAECHgMGBEUDPQEHBAMCKQMHBD8DSQEIBBQCDQMIBD0DWgEJBBACagMJBRQ=
TUNUMQMHQEIPAAAAAAAEFwIXBAAECwNtAgAEMAMiAgEEDwIQBAEEPAJ2BAIEAQM3AgIEZAIzBAMECQNSAgMERQJ7BAQECANiAgQEOgMrAgUEDgJkBAUERwMhAgYEBgIdBAYEMgIrBAcEEAMsAgcERQI7BAgEDgMRAggETAIHBAkDbQIJBRQ=
TUNUMQQHQEIPAAAAAAAEFwMaAwAEBQJcBQAERgMSAwEEDAJtBQEEMAN5AwICHQUCBFwCNAUDBAoDNgMDBEcCPQUEBAcDfgMEBDwCJwUFBBUDZwMFBE4DIQMGBAYCJgUGBCwDLQMHBAYCCAUHBE4DPwMIBAwCTwUIBDwCJQUJBBIDCQMJBRQ=
TUNUMQUHQEIPAAAAAAAEFAJPBgAECANfBAAEUgIfBgEDcAQBBDADIAQCBBkCBwYCBEIDNgQDBA4CVgYDBEIDPwQEBAgCKQYEBDcCDAYFBAMDKQQFBFkCNgYGBBADKQQGBDIDCwQHBAQCCgYHBEoCQAYIBAsDUQQIBDwDKAQJBBMCEwYJBRQ=
TUNUMQYHQEIPAAAAAAAEFANSBQAECQJXBwAEPwIrBwEEEQMiBQEESgMLBQIEBAJ9BwIELQJMBwMEHgNZBQMEOQJoBwQEEgMrBQQENwMPBQUECwIeBwUEUQM5BQYECwJTBwYEPQMMBQcEEQJUBwcEOANDBQgEEQInBwgESQMWBQkEBgJrBwkFFA==
TUNUMQcHQEIPAAAAAAAEHQNaBgAECAJnAAAEMwJfAAEEAwMvBgEEQgJIAAIEHwMABgIELQNQBgMEDwJfAAMESANsBgQEFwIKAAQELAJaAAUEEQMhBgUEPgISAAYEHQNVBgYEQgIJAAcEDANXBgcERgJmAAgEBAMqBggEPQIRAAkEEgNuBgkFFA==
TUNUMQgHQEIPAAAAAAAECAI0CQAECANwDwAEBAI5AAAEAgMNEAAEPgJhCQEEEgM2EAEEAwMSDwEEAQIOAAEENAIGAAIEBQNIEAIEDAN/DwIEDAI4CQIEQQNqEAMEBAJXCQMEAQM7DwMEAgIHAAMENgNoEAQEAQJfCQQDIg8EBAsCGAAEBDgCYQAFBAwDDQ8FBBICCgkFBAIDHBAFBCsCaQAGAxYPBgMjEAYEIwI7CQYEKgIwCQcEDAIzAAcDHA8HBAkDCRAHBDcCawAIBAIDHQ8IBB0CVQkIBAEDJBAIBC0DNxAJBAICSAkJBAcCfwAJBBUDDA8JBSg=
TUNUMQkHQEIPAAAAAAAECAM2CAAEDwIyCgAEPgJlCgEDZQgBBE0CawoCBB4DOwgCBEYDWQgDBAUCbQoDBC8CaAoEBAcDYwgEBGACPwoFBAMDDAgFBEsCdQoGBAUDPwgGBCgCGwoHBAIDMggHBGcCMwoIBAcDWAgIBDADSwgJBAkCaAoJBRQ=
TUNUMQoHQEIPAAAAAAAEAgILCwAEFgM1CQAEPgNoCQEECgIdCwEEQgNvCQIEBQJcCwIERAIdCwMEHwNwCQMELwNrCQQEGAImCwQEQwJmCwUEDANCCQUETwN5CQYEAgI9CwYEKwMeCQcEBQJjCwcEWgIRCwgECQM1CQgEPwJZCwkEAgNrCQkFFA==
TUNUMQsHQEIPAAAAAAAEAQJKDAADDQoABF8DHwoBBA8CaAwBBDgDXwoCBBMCBwwCBDEDHwoDBA8CUAwDBFcCQQwEAyoKBAQ8AkYMBQQHA2kKBQQ8Ag0MBgQiA0AKBgQxA2YKBwQdAh8MBwQ8AxQKCAQFAiEMCARDA1wKCQQEAgcMCQUU
TUNUMQwHQEIPAAAAAAAEAQNNCwAEDAJUDQAEUAJyDQEEEgNsCwEETAMLCwICZg0CBDECUA0DBA4DUwsDBFcDQwsEBAcCEA0EBDUDSQsFBAgCdA0FBDsDEQsGBAYCZA0GBFkCTA0HBBADIwsHBC4CZA0IBBMDJAsIBEcDCQsJBAYCDw0JBRQ=
TUNUMQ0HQEIPAAAAAAAEDAJ8DgADVwwABEkCfA4BBAYDdQwBBEsCDg4CBBQDaAwCBDEDUwwDBAUCfg4DBEoCBw4EBB4DEwwEBDICDA4FBAoDeAwFBEEDZgwGAlEOBgROAj8OBwQKA08MBwQ/A2cMCAQTAnYOCARFAnIOCQQIAxIMCQUU
TUNUMQ4HQEIPAAAAAAAEDAJEDwADfg0ABEoDfw0BBAoCXA8BBD0CJw8CBAkDEQ0CBEsDAg0DBBUCcA8DBDQDCw0EBBgCCw8EBDkDEA0FBAcCbA8FBEUDVA0GAmkPBgROA0INBwQXAiIPBwREA3kNCAQOAlEPCAQ3A3QNCQQQAk0PCQUU
TUNUMQ8HQEIPAAAAAAAEDANIDgAEBAJsCAAEUANeDgEECwIOCAEEMgMqDgIEFgJ8CAIEVAI4CAMDcw4DBDsCHwgEBBADDQ4EBD8CCwgFA28OBQRAAhIIBgQFA20OBgRVAhkIBwQRAyUOBwQyAhoICAQgA1MOCARHA1AOCQQCAgkICQUU
TUNUMRAHQEIPAAAAAAAEEQNGGAAEBQIRCAAEAgJZEQAEBQN5FwAELwJKEQEEGQJICAEEAwM2FwEECAN4GAEEKwIlEQIECAJHCAIEAQM1GAIEFwMDFwIEKgNHGAMEFgJ7CAMDXBcDBAcCDhEDBDcCWwgEBBICCREEBAcDUxcEBAMDExgEBC0CABEFBA0DHBcFBA4DfBgFAlQIBQQsAgsIBgQGAysYBgQGA04XBgQPAmURBgRJAhYRBwIeCAcEAwNHGAcEBQMeFwcELgJCEQgEBgNIGAgECwMYFwgEDwIGCAgELAJ/CAkEBQMZGAkEBAJvEQkEDQMjFwkFKA==
TUNUMREHQEIPAAAAAAAEEAIpEgAECQNcEAAENANMEAEEGgJ+EgEENwMoEAIEFwIAEgIEUQInEgMEAQMSEAMEQgIfEgQEBwMMEAQENQJ0EgUEAwMCEAUEUgJTEgYEEgNoEAYEMgItEgcEFgMZEAcENwNFEAgECQJQEggETwNyEAkEFgJbEgkFFA==
TUNUMRIHQEIPAAAAAAAEEAMsEQACKBMABD4CSBMBBBkDAREBBEgCTRMCBAYDAxECBE0CLhMDBAMDKhEDBDcCHxMEBAwDIhEEBD0DdhEFBAECLRMFBEgCKBMGBAsDVhEGBEQDMBEHBA4CcBMHBEgDUxEIBAECYBMIBEkCThMJBBsDXxEJBRQ=
TUNUMRMHQEIPAAAAAAAEEQILFAADKxIABD4DShIBBA8CbhQBBFIDTxICBAECXBQCBEsCRhQDBAYDMBIDBDsDIxIEBBcCMxQEBDMCcRQFAzESBQRIAysSBgQeAggUBgQ8AmAUBwQDA3MSBwRAAgMUCAQJA2QSCARJA1ESCQQbAkcUCQUU
TUNUMRQHQEIPAAAAAAAEEQMOEwAECAJlFQAENwJCFQEEDQNxEwEEQAIuFQIEEwNeEwIEPAIJFQMEDwNJEwMETAJ7FQQEDQM2EwQEMwN0EwUECgJzFQUEVAJyFQYECAMKEwYELgJ7FQcEDQNjEwcEQwMFEwgEDwJPFQgESwJGFQkEFANKEwkFFA==
TUNUMRUHQEIPAAAAAAAECQJZFgAEEANoFAAENwNGFAEEIwIHFgEEKgMxFAIEIwIMFgIELAMMFAMEBgJIFgMERgJLFgQEDwN9FAQEPgIlFgUEDQN3FAUEVAN1FAYECwJwFgYEKwN/FAcEEwJcFgcEPAI3FggEEANSFAgESwNJFAkEEAIbFgkFFA==
TUNUMRYHQEIPAAAAAAAECQNdFQAEGQJbFwAEPgJwFwEEEwMKFQEEPwJGFwIEDgMQFQIEMgNLFQMEFwJmFwMELgNNFQQEBwJ+FwQERgMpFQUEJAJNFwUEQQJ1FwYECANzFQYEPgNfFQcECgJDFwcEMQM6FQgEBQJIFwgEZwMdFQkEAwJaFwkFFA==
TUNUMRcHQEIPAAAAAAAEHgJ2EAAEBANeFgAEPgNyFgEECgI0EAEESANKFgIEDQJ/EAIEQQJZEAMECQNoFgMENgMBFgQEGQJPEAQEPgIaEAUEEgNQFgUENQJKEAYECwN3FgYEUgNHFgcEAwIaEAcEMwNLFggEDAIVEAgEVAIfEAkECgNdFgkFFA==
TUNUMRgHQEIPAAAAAAAEEAJOEAAEBAMGHwAEBAJiGQAEBANZIAAEPQNIHwECMBkBBA0DLiABBAgCARABBCoDKSACBAkCYxkCBAECQRACBAUDIB8CBDwCLhADBAEDJSADBAEDOh8DBAECPRkDBEoCdBkEBBcDHR8EBA0CTxAEBAEDEyAEBCsDPyAFBAYDNB8FBAECShkFBBUCdBAFBDMCdBAGBA4CORkGBAwDAB8GBAEDbCAGBC4DECAHBBcCHhAHBAgCEBkHA1ofBwQrA3QgCAQFAioQCAQQAncZCAQEA0IfCAQ4AmYQCQQNAyYfCQQPAgQZCQQBAw8gCQUo
TUNUMRkHQEIPAAAAAAAEEwIpGgAEBgNlGAAEOgIeGgEECQM0GAEESgNlGAIEAQJQGgIERQNAGAMEHgJoGgMELAN4GAQEJAIPGgQELgJGGgUEBwNOGAUEVgM7GAYEAgIQGgYESAJoGgcEEQMTGAcEQQN6GAgCJRoIBEQCcBoJBBUDBxgJBRQ=
TUNUMRoHQEIPAAAAAAAEEwMtGQAECwJ0GwAENQMgGQEEGAIyGwEEPQNUGQIEAQJHGwIEXQJIGwMEBQNsGQMEMwIjGwQEHAMSGQQELgNJGQUEEgJaGwUEQQJiGwYEDQMTGQYEOwJ4GwcEDANrGQcEUgIyGwgDKBkIBEQDchkJBBICBxsJBRQ=
TUNUMRsHQEIPAAAAAAAECwJ3HAAEEwN3GgAENQJwHAEEFwM0GgEEPwNJGgIEEgJpHAIEOAIiHAMEEgNLGgMEOAMnGgQEBAJJHAQEWQNdGgUEBAJqHAUEPANmGgYEBwJOHAYEQAJ9HAcDfBoHBF8DNhoIAlscCAQ5AkscCQQdAwsaCQUU
TUNUMRwHQEIPAAAAAAAECwJTHQADehsABEgDdBsBBBwCcR0BBEICPR0CBAkDbBsCBDgDJhsDBAUCPR0DBEoDTBsEBAwCOx0EBEwCcR0FBAMDbRsFBDkCch0GBAsDUhsGBEADARsHBBQCCx0HBDoCBh0IBBEDXRsIBDkDThsJBBECXh0JBRQ=
TUNUMR0HQEIPAAAAAAAECwNVHAAEDgJHHgAETgJkHgEECQN0HAEEMQJcHgIEEANAHAIERgM/HAMEEQJUHgMENwIZHgQEDgM+HAQERwILHgUEBANzHAUEPQN0HAYEDQIrHgYEPgJ6HgcEFAMNHAcEOAJ0HggEAgMJHAgETQJxHgkEDgNiHAkFFA==
TUNUMR4HQEIPAAAAAAAEFgIdHwAEBANKHQAERwJJHwEEBgNnHQEENgIyHwIEBANfHQIEVQJVHwMEEwNWHQMENwMdHQQEDQJYHwQEOAJHHwUEDwMOHQUETwIjHwYDLx0GBD4DfB0HBBMCbx8HBDkDdx0IBBoCYh8IBDUDdR0JBAQCBB8JBRQ=
TUNUMR8HQEIPAAAAAAAEFQIDGAAEAQMhHgAERgJEGAEEBgNMHgEEPAM1HgIEDwIeGAIEPwI3GAMECwNZHgMEVwIbGAQDXB4EBDgDSR4FBAcCMhgFBFYDJh4GBA0CfRgGBEQDch4HBAsCVxgHBEUCQBgIBAIDZR4IBDkDBx4JBAoCIxgJBRQ=
TUNUMSAHQEIPAAAAAAAEDAM6KAAEBAIRIQAEDAJJGAAEAQNiJwAENgNAJwEECQISIQEEBAN6KAEEBQJnGAEEMwIuGAIECgNnKAIEDgMTJwICHiECBDYCLRgDA2YoAwQLAishAwQCA0gnAwRSAkYhBAQOAzInBAQCAl0YBAQBA2QoBAQqAi8YBQQOAjUhBQQEA1woBQQFAw0nBQQ8AmshBgQMA2coBgQKAxwnBgQBAjAYBgQuAlIYBwQGA0EnBwQFAnIhBwQCAy8oBwQ9AmUYCAQNAg8hCAQCA18nCAQSAxkoCAQ4A1UnCQQTAmMhCQNWKAkEAQJKGAkFKA==
TUNUMSEHQEIPAAAAAAAEEQMUIAAECAIUIgAERgMVIAEEEwIjIgEELgIDIgIEFQMhIAIEOgJPIgMEBwMtIAMEVAJdIgQDSCAEBDoCMyIFBBADNyAFBEYDbiAGBBgCDiIGBDoDdSAHBAsCXiIHBD8CByIIBAIDEiAIBGADZiAJAikiCQUU
TUNUMSIHQEIPAAAAAAAEBAJ2IwAEFAMYIQAEVgIvIwEEAgMmIQEELgMGIQIEHgIjIwIEMQNRIQMEAQJuIwMEWgNfIQQEBgIUIwQENQM2IQUEDgIjIwUEQwIeIwYEGwMQIQYERgNhIQcECgJAIwcENAMKIQgCJiMIBE0CFyMJBBUDLCEJBRQ=
TUNUMSMHQEIPAAAAAAAEBAN6IgAEEQIlJAAERAJ0JAEEFAMyIgEEQgIEJAIEDQMmIgIEMgNwIgMEDQJ8JAMERAIQJAQEEAMWIgQERAMnIgUEAQJNJAUEQgMgIgYEHwI6JAYEQQI0JAcEDANDIgcENAMpIggEEQJ5JAgEPAMaIgkEAQJGJAkFFA==
TUNUMSQHQEIPAAAAAAAECAIkJQAEDgMnIwAERAN2IwECbiUBBEkCVCUCBAwDBiMCBEECKSUDBAsDfyMDBEQDFCMEBBoCbCUEBCkCbCUFBBEDUCMFBEgCWCUGBBkDPSMGBEEDOCMHBAYCQSUHBEMCACUIBAgDfCMIBD0DSiMJAj8lCQUU
TUNUMSUHQEIPAAAAAAAECAMoJAAEDwIOJgAEPgJpJgEEBQNxJAEESQNXJAIEAwIlJgIESgMsJAMEDQJqJgMETwJ3JgQEDQNvJAQEKQNwJAUEGwI1JgUEPgNcJAYEFAJ1JgYEMAILJgcEHQNFJAcEQwMEJAgEBAJ0JggENAJuJgkEDQNBJAkFFA==
TUNUMSYHQEIPAAAAAAAEAwI9JwAEFAMRJQAEPgNsJQEEBgJ5JwEEQgJTJwIECQMoJQIEVwNsJQMEDwJkJwMEPwN6JQQECAI8JwQESQM3JQUECAI1JwUENQIcJwYEEwN5JQYEMAMNJQcEBAJpJwcEXwJZJwgEAQN4JQgENANwJQkEEQJ0JwkFFA==
TUNUMScHQEIPAAAAAAAEAwNAJgAEGwJeIAAENgI9IAEEBwN8JgEEQgNXJgIEFgIQIAIERAJFIAMEFgNnJgMERwM+JgQEAwIuIAQERQIKIAUECQM4JgUENQMfJgYEFAIYIAYEMwNsJgcEAgI+IAcEVQJcIAgECANcJggEQgJTIAkEBAN3JgkFFA==
TUNUMSgHQEIPAAAAAAAECQIRKQAEAgI8IAAEGAMvLwAEAQNNMAAEMAMQMAEEDAI6IAEEDgIMKQEEAQNrLwEEKQNoLwIECQJbIAIEAgMtMAIEBAJJKQIEPgJsIAMEAQIvKQMEFAMGMAMECwNGLwMELAISKQQEIwNGLwQCIiAEBAEDKjAEBCgDDzAFBBADPy8FBAICJiAFBAQCECkFBEoCPSAGBAUCLikGBAEDBy8GAx0wBgQ7AiQpBwQFAnYgBwQUAzAwBwQBAyQvBwQqA08wCAQXAlspCAQEAzcvCAQDAm4gCAQvA2kvCQQFAw0wCQQGAjkpCQQRAnAgCQUo
TUNUMSkHQEIPAAAAAAAECQMTKAAEBwIIKgAEXQJHKgEEAgMPKAEEMAJfKgIECwNMKAIEPwMyKAMEFQIBKgMENwMUKAQEEgIlKgQEOgJZKgUEGQMSKAUEUAMwKAYCQSoGBDwDJygHBAoCDyoHBD8CNCoIBBMDXigIBEICbCoJBAEDPCgJBRQ=
TUNUMSoHQEIPAAAAAAAEEQMKKQAEDAJxKwAESAJMKwEEBwNJKQEEMQI/KwIEAQNiKQIETwIIKwMEEQMDKQMEOgJTKwQEDgMoKQQEOgNdKQUEJgIWKwUEQwNDKQYEBwIVKwYEPAI8KwcEAwMTKQcEPwM4KQgEHwJcKwgELAJkKwkECgNvKQkFFA==
TUNUMSsHQEIPAAAAAAAECgIgLAAEEwN1KgAEPgIvLAEECgNPKgEEOQNCKgIEIgJRLAIELgMMKgMEEQIdLAMEOwNWKgQEDAIPLAQEQgIrLAUEIAMYKgUENgI7LAYEFAMZKgYEPAM+KgcECQIoLAcEOAImLAgEHwNeKggELANoKgkEFAIELAkFFA==
TUNUMSwHQEIPAAAAAAAECgMiKwAECAIVLQAEQQJuLQEEBwMzKwEEUgJKLQIEFANTKwIEPwMhKwMEBAIsLQMEQwMSKwQEBAIGLQQEPQMvKwUEDgJNLQUESAM/KwYECgI7LQYETwMsKwcEAQIwLQcENwMqKwgEGwJDLQgERAMGKwkEAwJvLQkFFA==
TUNUMS0HQEIPAAAAAAAEEwMXLAAECgJYLgAENwNyLAEEHgIsLgEEKwJlLgIEDwNNLAIEVAIiLgMEAwMuLAMEPwIHLgQECQMJLAQEOAJwLgUEEgNPLAUESQIDLgYECgM/LAYEUAM0LAcEAwJ6LgcETwNGLAgEAwJBLggENAI7LgkEDwNzLAkFFA==
TUNUMS4HQEIPAAAAAAAEHQNcLQAEBQJALwAENgJXLwEEGQMvLQEEKwNoLQIEEQI2LwIEPwJxLwMEEwMlLQMEQgMKLQQEDAIjLwQENQNyLQUECwIKLwUESgJCLwYEBgMHLQYEXgN+LQcEBgIDLwcEKgJoLwgEIgNELQgEKgJVLwkECgM+LQkFFA==
TUNUMS8HQEIPAAAAAAAEIwNELgACKygABDUDWy4BBBkCaCgBBCkCZigCBBMDOC4CBD8DdC4DBB0CRCgDBEQDJi4EBAsCRCgEBDUDDi4FBAUCPCgFBEUDRS4GBBQCBCgGBFcDBS4HAiAoBwQqA2suCAQbAjUoCAQxA1kuCQQCAmYoCQUU
TUNUMTAHQEIPAAAAAAAEGAJGMQAEBgNAOAAEBAI2KAAEAQNUNwAELgJQKAEEFAIkMQEECQM0OAEDXTcBBDMDEjgCBAECcSgCBBoCHjECAyQ3AgQyAgUxAwQEA3s3AwQDAxA4AwQDAn4oAwQ+AxE4BAJDMQQEHgJCKAQDfTcEBCcCaSgFBBICWjEFBAgDWTgFBAIDUzcFBDIDdTcGBAgCQTEGBA8DfjgGBAECNygGBDUCWzEHBBQDBDcHBAUDZzgHBAUCMSgHBCwCTSgIBAcDFzgIBAsDcTcIBAsCLTEIBDUCCygJBAoCZTEJBAEDazgJBA4DZDcJBSg=
TUNUMTEHQEIPAAAAAAAECQIaMgAEDwNJMAAENQIgMgEEGwMnMAEEUgIEMgIEBgMhMAIEMgMIMAMEEgIOMgMEOANGMAQEBwIDMgQERwJMMgUECwNdMAUEQAJHMgYEBQNFMAYERgNfMAcEIgITMgcENQIuMggEEwMxMAgEMwILMgkEDANoMAkFFA==
TUNUMTIHQEIPAAAAAAAECQMeMQAEAgIqMwAEQgMiMQEEIAJrMwEESAI5MwIEBAMHMQIESQI9MwMEAQMQMQMEPwMGMQQEFgJiMwQEMANOMQUEFQI8MwUENgNKMQYEHwIgMwYETgJcMwcDFzEHBDUDMDEIBBgCJDMIBC0DDTEJBBECOzMJBRQ=
TUNUMTMHQEIPAAAAAAAECwMtMgAEAQILNAAEUAIMNAEEEQNvMgEEPgI4NAIECgM7MgIESAIPNAMEBQNAMgMERgI3NAQEEQNlMgQEMwI4NAUEEwM/MgUEVAJwNAYEAQMkMgYETgNeMgcEAQJxNAcENwICNAgEFgMnMggEKgI1NAkEFQM+MgkFFA==
TUNUMTQHQEIPAAAAAAAEAwIONQAECgMOMwAEUAMOMwEECAIfNQEEOAJtNQIEDwM7MwIEUAJRNQMEAgMSMwMESwIgNQQEAQM7MwQERQM8MwUEBgJeNQUEQgJRNQYEHgNyMwYEQwIvNQcEDQN0MwcENgIVNQgDBDMIBEADODMJBB8CczUJBRQ=
TUNUMTUHQEIPAAAAAAAEAwMRNAAEEwI+NgAETgMhNAEEBgICNgEEMQNwNAIEDAIzNgIEUwNUNAMEDgIqNgMEPgMiNAQEAgJTNgQERgIZNgUEAwNhNAUEQgNVNAYEBgIfNgYESgI4NgcEEAMzNAcEQwMZNAgEAQIsNggEUQJ4NgkEDQN2NAkFFA==
TUNUMTYHQEIPAAAAAAAECAIVNwAEDgNBNQAEUgICNwEEAwMFNQEEMwI0NwIECwM2NQIEYAIJNwMEAQMtNQMEQQNWNQQECgIqNwQEOwMcNQUEAgJ0NwUESgMjNQYEAQJENwYERQIUNwcEAwM6NQcEVQMuNQgEDwJFNwgEOwJvNwkEBwN7NQkFFA==
TUNUMTcHQEIPAAAAAAAECAMYNgAEHQJRMAAEQwMGNgEECQJbMAEELAM4NgIEIgIhMAIENwJ5MAMEEQMMNgMETQMuNgQEBgJ7MAQENwN2NgUEDgJQMAUEMgJyMAYECgNHNgYERQMYNgcEEgICMAcESgJvMAgECgNJNggEOwNzNgkEFQJhMAkFFA==
TUNUMTgHQEIPAAAAAAAEBwMyPwAEDgIZOQAECAIoMAAENQM4PwEEFwIMOQEEBgIeMAEENAIeMAIECgITOQIEEQMiPwIEKwIhOQMEDgJyMAMEBgMiPwMEPAIiMAQEGwJVOQQEBQN+PwQEQgIwMAUECQM+PwUCXDkFBC0DGD8GBBYCEDAGBAYCWDkGBEgDbj8HBAECSDAHBAgCFjkHBDACCTAIBAUDFj8IBBUCUjkIBC0COTkJBBACRDAJBAMDaj8JBR4=
TUNUMTkHQEIPAAAAAAAECwInOgAECgMbOAAESwItOgEECQMPOAEEPQJMOgIEBwMXOAIEPQMkOAMEDQI4OgMEVAIZOgQECgNYOAQENwIuOgUEGQNfOAUEMQIOOgYEGQNcOAYETwISOgcEAwMYOAcEKgIrOggEIQNVOAgELQM8OAkEBwJwOgkFFA==
TUNUMToHQEIPAAAAAAAECwMrOQAEEwI/OwAEPgI2OwEEAwMvOQEERgJuOwIDTjkCBFEDOjkDBBYCezsDBCoCEzsEBBQDGzkEBEIDMjkFBBECJDsFBDgDEDkGBAkCIzsGBD8CQjsHBCADFTkHBC0DLjkIBAECezsIBFQDczkJBAQCRzsJBRQ=
TUNUMTsHQEIPAAAAAAAEEAJ4PAAEDQNBOgAEPgM4OgEEFgJdPAEENANyOgIEGAJyPAIEKwIZPAMEJQN/OgMEKgMWOgQEAwIXPAQEVQIkPAUEEAMnOgUEQQMmOgYECQIbPAYENQNEOgcEDQJoPAcEQgN9OggEFgJfPAgEQgNKOgkEBwIDPAkFFA==
TUNUMTwHQEIPAAAAAAAEEAN7OwAEDAIAPQAETwJbPQEEBwNfOwEEMwIyPQIEGAN2OwIEKwMcOwMEIAIDPQMEMgMaOwQEBgIlPQQETwMnOwUCOj0FBEkCND0GBBEDHzsGBEIDazsHBBICUD0HBC4CPz0IBBcDYjsIBDsCBj0JBA8DBzsJBRQ=
TUNUMT0HQEIPAAAAAAAEBAIFPgAEGAMEPAAESQIePgEEBgNfPAEEOQIqPgIEAQM1PAIEYwIgPgMDBjwDBDICbT4EBAUDKTwEBE8DPjwFBAgCQj4FBEEDNzwGBAgCaT4GBD8CNz4HBB8DVDwHBC4DQjwIBBkCMD4IBDgDCTwJBA8CMT4JBRQ=
TUNUMT4HQEIPAAAAAAAEBAMJPQAEEQJfPwAETAIqPwEEAwMhPQEEOAJhPwIEBwMtPQIEUwJPPwMEEQMkPQMEMwNwPQQEFAIzPwQERgIVPwUEAQNEPQUESgNsPQYEDgIdPwYEMQM7PQcEBwIDPwcESAItPwgEGAMzPQgESAM1PQkEBgICPwkFFA==
TUNUMT8HQEIPAAAAAAAEBwIvOAAEDgNhPgAEPQI1OAEEDgMuPgEEPANkPgIEIgIfOAIEOANSPgMECAIfOAMEUQM2PgQECwJ7OAQEOwMYPgUEEAI6OAUELQIUOAYEHAMgPgYEOAMHPgcEEAJrOAcENwMwPggECAIUOAgEVgJoOAkEBwMFPgkFFA==
