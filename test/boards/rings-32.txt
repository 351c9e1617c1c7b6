TUNUMQAHQEIPAAAAAAAEAgMIBwAEAwIaAQAEIgMzCAAEPAM6BwEECAInAQEDIggBBEUCIgECBAMDPgcCBAkDNggCBCwDVgcDBAwCdwEDBBMDcQgDBD4DGAgEBAMDYgcEBBACSQEEBDIDSAgFBBQCVQEFBAUDLAcFBDoCNAEGBAUDZwgGBAwDcgcGBDUDVwgHBBkDGQcHBAECRQEHBCoCPgEIAx4HCAQOA0gICARGAxwICQQIAjsBCQQOA3cHCQUe
TUNUMQEHQEIPAAAAAAAEBQMdAAAEHwIPAgAERwMpAAECNAIBBEUDJgACAm8CAgRFA3kAAwQUAmwCAwREAmoCBAQMA0wABARHA1gABQQHAk4CBQQ3AzgABgQCAgQCBgRIAhcCBwQXA0cABwQqA0IACAQCAhwCCARQAnUCCQQKAz0ACQUU
TUNUMQIHQEIPAAAAAAAEDgIGAwAEFwMSAQAERwM3AQEEAwIRAwEELQIZAwIEFQNyAQIESAIFAwMEEQNvAQMEMAJMAwQEFANtAQQETgJVAwUEDANSAQUEOgMIAQYEEgJiAwYENQMbAQcEEAJDAwcENAMeAQgEEAJjAwgEQAN4AQkEBQIVAwkFFA==
TUNUMQMHQEIPAAAAAAAEDgMIAgAEDwJ6BAAEQAInBAEEEQMUAgEELQMdAgIEIAJLBAIEPQMHAgMEBAIJBAMEPgNPAgQEGwJLBAQEMgJ/BAUEFANYAgUEQQI5BAYEGANlAgYEPQIrBAcECANGAgcEOAJyBAgEDANlAggERQMYAgkEDgJABAkFFA==
TUNUMQQHQEIPAAAAAAAEHQN+AwAEBAJJBQAEOwIoBQEDKgMBBEgCRgUCBBcDTgMCBDwCcgUDBAUDDQMDBD8CMwUEBBsDTgMEBDIDAQMFBBsCVAUFBDoDPAMGBA0CZQUGBEgDLgMHBBACGgUHBC8DdQMIBB0CDAUIBDoCOAUJBAkDRAMJBRQ=
TUNUMQUHQEIPAAAAAAAEFAIqBgAEDgNMBAAEMwIgBgEECAMrBAEESANJBAIEGAIjBgIEMQJDBgMECQN1BAMEQAJVBgQEAwM2BAQEaQNYBAUCcAYFBD0CcQYGBAoDZwQGBDsCWAYHBB0DHQQHBDwCPgYIBBADDwQIBDoDPAQJBBICTAYJBRQ=
TUNUMQYHQEIPAAAAAAAEFAMuBQAEDwJfBwAEMgMjBQEEGQJsBwEEQQIKBwIEDgMlBQIEMQNFBQMEEAIdBwMEOQNYBQQEFQI/BwQESQJXBwUEDgNyBQUEPQN1BQYEBwJcBwYEPwNcBQcECgIbBwcEQQJ4BwgEDQNBBQgEWgJsBwkEAgNPBQkFFA==
TUNUMQcHQEIPAAAAAAAEAgIFAAAEIQNiBgAEPwI2AAEEDANuBgEEQQMMBgIEBAI6AAIENgJUAAMEFQMgBgMETAJeAAQEAgNBBgQESQNaBgUEEQIoAAUEQQNfBgYECgJuAAYEPwMeBgcEDwIWAAcELQIaAAgEBAN6BggEZgJ1AAkDbgYJBRQ=
TUNUMQgHQEIPAAAAAAAECQNwEAAEBAMyDwAEBQJ7CQAEEgIzAAAEOwNPEAEEBwIuCQEEAgIsAAEEAgMqDwEEPANDDwIEDwMxEAIEAgJFCQIEAQJOAAIEQgNyDwMEAQI+CQMEBgNtEAMEAQIsAAMENgJrCQQEAQMlDwQEBgIfAAQEEQNCEAQENANWDwUEAgJiAAUEAwNuEAUEFQJnCQUEOwNeEAYEAwI8AAYDMg8GBAcCRwkGBDkCIQAHBA4DVxAHBAYCAAkHBAMDQw8HBDcCGQkIBAUCOgAIBAIDHBAIBA8DGg8IBDQCKQAJBAUDABAJBAMDJA8JBAECeQkJBSg=
TUNUMQkHQEIPAAAAAAAEBQIQCgAEDgN+CAAEQQIOCgEEFAMxCAEERwIxCgIEDQNICAIERANCCAMECQJ+CgMENANuCAQEAgJ/CgQEZgNpCAUCAQoFBEICMQoGBAUDSggGBDgCNAoHBBUDAwgHBDsDHAgIBAgCcwoIBEUCJwoJBAgDfQgJBRQ=
TUNUMQoHQEIPAAAAAAACZgsABAQDFAkABE8DEAkBBBkCWgsBBEEDNAkCBAcCNQsCBEkCPQsDBAsDAQkDBDcDAgkEBBUCZgsEBD4CZAsFBBIDAwkFBC4CFQsGBBQDNAkGBD4DNgkHBAUCVAsHBFQDdgkIBAECYAsIBEMDKgkJAgsLCQUU
TUNUMQsHQEIPAAAAAAADaQoABAICfgwABFcCcwwBBBMDXgoBBDICTQwCBBUDOAoCBD8CZAwDBAkDPwoDBFgDaQoEBAECZAwEBD0DZgoFBBQCIwwFBCsDGAoGBBMCJAwGBEQDWAoHBAYCSwwHBE8DYwoIAgEMCAREAw4KCQQVAl0MCQUU
TUNUMQwHQEIPAAAAAAAEAwMBCwAEEQJSDQAEOwJ/DQEECgN1CwEERgNQCwIEEgImDQIEQgNoCwMEFAIgDQMETAIfDQQEAgNnCwQEMgJQDQUEHgMmCwUEPwMoCwYCRQ0GBEUCEg0HBAUDTwsHBEMCaw0IBAwDBAsIBEQCTw0JBBUDXwsJBRQ=
TUNUMQ0HQEIPAAAAAAAEAgJqDgAEEQNWDAAEOwMBDAECMw4BBFoCPg4CBAkDKQwCBEsCcw4DBAsDIwwDBC0CAA4EBB8DIgwEBDUDUwwFBBECfg4FBEgCJA4GBAQDSAwGBDkCAQ4HBAwDFgwHBEgDbgwIBB0CGg4IBDMDUQwJBBgCEA4JBRQ=
TUNUMQ4HQEIPAAAAAAAEAgNuDQAEBgICDwAERwM3DQEECwJRDwEEQQIfDwIEDQNCDQIERgIeDwMEDgN2DQMEOQMDDQQEDgIqDwQERAIyDwUEEwMBDQUENgIgDwYEEgMnDQYEPQMFDQcEDQJRDwcEXQJEDwgEBgMcDQgEOAJWDwkEEwMUDQkFFA==
TUNUMQ8HQEIPAAAAAAAECQMFDgAEBQIuCAAETQNUDgEEEwInCAEELQMjDgIEDgJBCAIERQMhDgMEDwJuCAMEQQIiCAQEBQMsDgQERAM0DgUEAwJTCAUERgMkDgYEFQIuCAYESANVDgcEEAJACAcETQNHDggEAgIYCAgEPANaDgkCIQgJBRQ=
TUNUMRAHQEIPAAAAAAAECQICCAAEAwN4GAAEBwM+FwAEBwJiEQAERAI2CAEDYRgBBAYCAxEBBAsDUxcBBCwDXhcCBAQCRRECBAoDFhgCBAsCeAgCBDsDBhgDBBEDZhcDBAECAQgDBAQCPxEDBC8CIBEEBBcDERcEBAMDaRgEBAECEQgEBC8CfREFBAEDGRcFBAMDURgFBAUCdAgFBEoCOBEGBAcCOggGBAYDaRcGBAYDThgGBEADaRgHBAYCWwgHAmYRBwQJA0wXBwQwAgYRCAQKAzcXCAQEAgAICAQMAwYYCAQ0AwEYCQQIAk4ICQQBA2UXCQQKAigRCQUo
TUNUMREHQEIPAAAAAAAECwJ7EgAEDwNmEAAESwMGEAEECwJiEgEEMANIEAIEBQJ3EgIERQIHEgMEHgNCEAMELwMjEAQEHwJEEgQELQN/EAUEBQIOEgUETwM6EAYEBwJ4EgYEUwNqEAcEEAJFEgcEKQMJEAgEAQIhEggEYwMqEAkEAQIfEgkFFA==
TUNUMRIHQEIPAAAAAAAECwN/EQAEFQI6EwAERQIBEwEECwNlEQEELQIUEwIECAN6EQIERQMKEQMECwJpEwMETAJuEwQEFQNHEQQEMAILEwUEAgMREQUEVgN6EQYCZRMGBEYCBBMHBB0DRxEHBCoDJBEIBBECaRMIBFMDIhEJBAcCSxMJBRQ=
TUNUMRMHQEIPAAAAAAAECwJKFAAEFQM+EgAERQMEEgEECAJcFAEEMAMXEgIEHAJOFAIEPAIgFAMDbBIDBEwDchIEBAQCPBQEBEEDDhIFBA8CRxQFBEgCKxQGBAEDaBIGBEYDBxIHBAUCKxQHBFQDbBIIBAkCWRQIBFADThIJBAQCWhQJBRQ=
TUNUMRQHQEIPAAAAAAAECAI2FQAEAwNNEwAERQJsFQEEHgNeEwEENwJ5FQIEFQNSEwIEPAMjEwMECQIIFQMERwM/EwQEDAJmFQQEMgJ4FQUEEgNLEwUESAMtEwYEEgJRFQYEMgI3FQcEBwMvEwcETgIbFQgEDwNbEwgETQJpFQkEBwNcEwkFFA==
TUNUMRUHQEIPAAAAAAAECAM6FAAEAgIJFgAERQNvFAEEEgJLFgEEQwN8FAIEEAJhFgIEOwIsFgMEDwMLFAMETwIoFgQEBANoFAQEMgN6FAUEHwI4FgUEMwJsFgYEGgNVFAYEMgM7FAcEDAJ9FgcEOwITFggEDwMdFAgEXANsFAkECAJzFgkFFA==
TUNUMRYHQEIPAAAAAAAECwMMFQACPhcABEUCDBcBBBIDThUBBEgCNhcCBAsDZRUCBDsDLxUDBBACWRcDBEcCaBcEBAcDKxUEBFQCCBcFBAEDOxUFBDMDbxUGBBgCDRcGBDoCBhcHBAYDABUHBDsDFRUIBB4CXxcIBEQCaBcJBBEDdxUJBRQ=
TUNUMRcHQEIPAAAAAAAECwNAFgAECAI7EAAEPAMPFgEEIQJQEAEELAJcEAIEDQM5FgIEVwNcFgMEAwJiEAMERANrFgQECQIOEAQENgIWEAUEHAMLFgUEQwJmEAYECQMPFgYEOgMKFgcEEwJJEAcEOgI0EAgEEgNjFggEPQJjEAkEBwNrFgkFFA==
TUNUMRgHQEIPAAAAAAAEAQIjGQAECgJIEAAEAgNuHwAERAMmHwEEDQI9EAEEBQJfGQEERgMOHwIEAgIOEAIEDwJHGQIELgIIGQMECAJtEAMEDANCHwMEPAJ5GQQEDgMfHwQECwJ6EAQEMQMkHwUEBAJqEAUEAgIDGQUESgNTHwYEEgIbGQYEBAJaEAYEOgNEHwcCIhkHBAQCVhAHBEIDIR8IBA8CFRkIBAkCRhAIBDUCcxAJBAEDIR8JAmYZCQUe
TUNUMRkHQEIPAAAAAAAEAQMnGAAEIgIKGgAEQANiGAEEAwJQGgEETQIFGgIEBgNKGAIELgMKGAMEGQI3GgMEOAN8GAQEEgIZGgQEPwMGGAUECAIwGgUEVAMeGAYEBwI+GgYEOAMkGAcEDwJxGgcERwMYGAgEBAIgGggEPANpGAkEAgJzGgkFFA==
TUNUMRoHQEIPAAAAAAAEFwJGGwAEDAMNGQAENwIeGwEEDQNTGQEEOgJ1GwIEEwMIGQIENwIxGwMEFwM5GQMESgMcGQQECQJsGwQEPgMzGQUECgIuGwUEOgIuGwYEFwNBGQYEMwJ7GwcEFANzGQcERwIsGwgEAwMkGQgEPgN2GQkEGwJTGwkFFA==
TUNUMRsHQEIPAAAAAAAEFwNKGgAEAwIbHAAEQAMgGgEECQInHAEEPgN4GgIECQJtHAIEQAM0GgMECwJoHAMESwJjHAQEFANvGgQESQMyGgUCdxwFBDkDMRoGBBICDBwGBDcDfxoHBCICYRwHBDYCNRwIBAIDLxoIBE0CXhwJBBADVhoJBRQ=
TUNUMRwHQEIPAAAAAAAEGwMdGwACRB0ABD4CBB0BBAoDKxsBBEgDbxsCBA8CZh0CBDwDahsDBAgCCh0DBEMDZhsEBAkCbx0EBEICUx0FBBIDehsFBEwDDxsGBAMCKB0GBDgCdB0HBB4DZRsHBDYDOBsIBBACSh0IBC8CDh0JBBADYhsJBRQ=
TUNUMR0HQEIPAAAAAAAEGgJUHgADRhwABD4DCBwBBA0CPR4BBFUDaBwCAi4eAgQ7AgkeAwQIAw4cAwRMA3IcBAQCAnweBARAA1ccBQQRAm0eBQRNAgYeBgQDAyscBgQ4A3ccBwQHAloeBwRSAnweCAQLA00cCAQvAxIcCQQTAkMeCQUU
TUNUMR4HQEIPAAAAAAAEGgNWHQAECAIUHwAERAM/HQEEBwIqHwEENgIVHwIEFwMyHQIEOwMLHQMEEgJCHwMEQgIVHwQEAQN/HQQERAJ4HwUEDANxHQUESQI1HwYEAwMIHQYEQwNcHQcECQJ0HwcESQMAHQgEAwJlHwgEQwJwHwkEBwNHHQkFFA==
TUNUMR8HQEIPAAAAAAAEDQJrGAAEFQMYHgAELwIjGAEEHQMsHgEENgMYHgIEBAIMGAIEVQJAGAMECwNFHgMEPwIcGAQEAgMYHgQEOgIiGAUEDAN6HgUERAJQGAYEEQM4HgYEQAJAGAcEEAN3HgcENwIdGAgEFQNnHggEOgIdGAkECAN0HgkFFA==
