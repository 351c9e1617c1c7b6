TUNUMQAHQEIPAAAAAAACBwEABAYDdgcABAYDKwgABFIDeQcBBAMCFgEBBBIDGQgBBDwDdQcCBA8CfQECBAEDHAgCBDgDQggDBA0CUAEDBAcDIgcDBDMDMAgEBAQDdgcEBAYCBQEEBEEDIAcFBAgDAAgFBA0CIwEFBEMDOgcGBBADDAgGAlcBBgQ3AykIBwQSAhMBBwQBAw4HBwQ2Ak0BCAQGAw0ICAQEAxMHCARDA3MHCQJeAQkECQMGCAkFHg==
TUNUMQEHQEIPAAAAAAADCgAABAwCKwIABEkCMgIBBA0DGQABBE0CDAICBA8DAAACBC0CTwIDBBkDUwADBEUDCAAEBBACagIEBCgCUwIFBB0DJQAFBE4CBwIGBAUDWQAGBEACPgIHBAkDFwAHBDgDTwAIBA0COAIIBEEDYQAJBBECegIJBRQ=
TUNUMQIHQEIPAAAAAAAEDAMtAQAEAgIKAwAERgM2AQEEAwIcAwEEVwMOAQIEBQIjAwIEOANRAQMEGAJFAwMEPAIQAwQEGQNuAQQEKANWAQUEGAIkAwUEUwMJAQYEBgIlAwYEQANBAQcECwInAwcERAM7AQgCTQMIBD0CLgMJBBQDfQEJBRQ=
TUNUMQMHQEIPAAAAAAAEDgIKBAAEAQMNAgAESgMfAgEEBgJ7BAEERQI9BAIEEAMlAgIETQI1BAMEBANJAgMEPAMTAgQCaAQEBFoDJgIFBAUCIwQFBEkCZwQGBAoDKAIGBEcCIQQHBAQDKwIHBDQCOAQIBBADTwIIBD0DMQIJBAICGwQJBRQ=
TUNUMQQHQEIPAAAAAAAEDAIFBQAEAgMMAwAERwJwBQEECgN+AwEERQIvBQIDPwMCBF0DOQMDBAQCCQUDBDMCBgUEBAgDagMEBFkCLQUFBAYDJgMFBDoCWwUGBA8DagMGBDYCHgUHBBwDIwMHBDgDOwMIBBcCXQUIBDUCCgUJBAQDHgMJBRQ=
TUNUMQUHQEIPAAAAAAAECAJ1BgAEAwMJBAAESQNyBAEEDgJ/BgEEPQI3BgIEAwMzBAIEVQIBBgMEDQMNBAMEMwMJBAQEFwJKBgQESgMvBAUEAwJdBgUEPgNeBAYEAwJMBgYEQQMhBAcECgITBgcETwICBggEEANgBAgENQMMBAkEFwI0BgkFFA==
TUNUMQYHQEIPAAAAAAAECAN5BQAEFQIpBwAERQMBBQEEAQJHBwEEOwM7BQIEAwIzBwIEVQMEBQMEEgJeBwMEMwI0BwQEEgNMBQQENwJIBwUEFgNfBQUEQQNPBQYEEQITBwYEOwMVBQcEGQJmBwcEKwJ3BwgECwMFBQgEVQJeBwkEBwM4BQkFFA==
TUNUMQcHQEIPAAAAAAAEBgJzAAAEFwMsBgAEQQJ2AAEEBQNKBgEEPwM2BgIEDAJyAAIEWwNhBgMEAQIfAAMEMgM3BgQEBQJ0AAQERANMBgUEAgIeAAUEWQI2AAYEDQMWBgYETwIMAAcEBANpBgcEKwN6BggEEQIRAAgEQwJxAAkECwNgBgkFFA==
TUNUMQgHQEIPAAAAAAAEDAIzAAAEBQIdCQAEAgM0DwAEAgN1EAAEPAMiEAEEBgM+DwEEGAJKCQEEAgJ/AAEEKwIBCQIEHAMmEAIEBQITAAIEAQMYDwIENQJYCQMEAQIEAAMEAQMnDwMEEQN/EAMENQIsAAQEBwJoCQQEBANADwQECAMAEAQENAJWCQUEBQNnEAUEBAN6DwUEAQJDAAUESANyDwYEDANQEAYEBQJJCQYEBgJjAAYEMAN9EAcECAIZAAcECAM7DwcEDAJDCQcEOQNKEAgEBAIOAAgEBAM1DwgECAJICQgEOgNDEAkECgIeAAkEBAIACQkEBQNqDwkFKA==
TUNUMQkHQEIPAAAAAAAEEgMfCAAEDgItCgAEUQNNCAECFAoBBCwDBQgCBAMCLwoCBEwCNAoDBAkDWggDBFEDawgEBAkCHAoEBDgDWAgFBBACWgoFBFUDTQgGBAMCWwoGBE8DRwgHBAQCZAoHBEECWQoIBAMDSwgIBEoDBAgJAk8KCQUU
TUNUMQoHQEIPAAAAAAAECgJLCwAEFQMwCQAEMAJBCwEEIQMWCQEEMAMzCQIEFwIFCwIENAM4CQMECAITCwMEQgJHCwQEGAMeCQQEQwItCwUEBQNeCQUEWQNfCQYEBwIdCwYEOAI8CwcEFANoCQcENAI3CwgEDQNbCQgEQgI8CwkEDANTCQkFFA==
TUNUMQsHQEIPAAAAAAAEBQIoDAAEBQNOCgAERQNECgEEAQIJDAEEVAIQDAIEEwMHCgIENwJrDAMEBQMVCgMEQgNLCgQCBQwEBE4CQwwFBAwDLwoFBEICcgwGBCMDIQoGBDgDPwoHAkcMBwRIAzoKCAQUAi8MCAQ7Az8KCQQKAiwMCQUU
TUNUMQwHQEIPAAAAAAAEBQMsCwAECgJODQAEQgMLCwEEBAJ8DQEETwMSCwIEGgIFDQIEMANtCwMEGwIADQMELQMICwQEDQJTDQQEQANFCwUEIQI8DQUELQN1CwYEBgI7DQYESgILDQcECgNLCwcESgJxDQgEEwMzCwgELgIQDQkEFwMuCwkFFA==
TUNUMQ0HQEIPAAAAAAAEDwIRDgADUQwABEYCVw4BBAEDAAwBBEUCXQ4CBCQDCAwCBDkCMg4DBBIDAgwDBDUCJg4EBAUDVQwEBFYCLw4FBAwDPwwFBDMDPgwGBAcCCQ4GBEICNg4HAw8MBwRUA3MMCAQHAhQOCAQ6AxMMCQQhAnEOCQUU
TUNUMQ4HQEIPAAAAAAAEDwMVDQAEBAJdDwAEQQNZDQEEDQJ0DwEEOQNgDQIEDAIrDwIESwIrDwMEBgM1DQMERwMoDQQEHAIFDwQEMAIyDwUEDwMzDQUERwMLDQYECAJ4DwYEOQM6DQcEFQIZDwcERgJpDwgDFw0IBFgCdg8JBAMDdA0JBRQ=
TUNUMQ8HQEIPAAAAAAAEEwNhDgACMAgABEUCOggBBAkDdw4BBEYDLg4CBBgCFggCBDIDLw4DBAUCIwgDBFMCPQgEBBEDCQ4EBDADNg4FBAQCdwgFBEkCbggGBBEDew4GBEgCOAgHBAYDHQ4HBEYDbA4IAjMICARYAmgICQN5DgkFFA==
TUNUMRAHQEIPAAAAAAAEDAMUFwACOxEABAkCfwgABBEDdRgABCkDCxcBAlkRAQIOCAEEDQM2GAEEVwJ/EQIEAQMfGAIEAQIUCAIEAwNFFwIEMQI4EQMEFAMJGAMEBgJ7CAMEAgM0FwMEMgNtGAQEBgMuFwQECwI4EQQEAwJbCAQEOQJZCAUEDQNrGAUEAgNeFwUECQIREQUELgMlFwYEBQJpEQYEDQI/CAYEDgN/GAYELgIVCAcEDgNtGAcEAgJ8EQcEEAMpFwcENAJECAgCMhEIBAcDIhcIBBEDfxgIBDECAwgJBAUCBBEJBAgDYhgJBAsDcRcJBSg=
TUNUMREHQEIPAAAAAAACFhIABAwDPhAABEUDXBABBBUCFBIBBE8CVxICAwEQAgQ4AzsQAwQGAj4SAwRZAnMSBAQCAzsQBAQ/AloSBQQXAxMQBQQyAm4SBgNsEAYEWwN/EAcEDAJsEgcENwIDEggEAQM2EAgETgJWEgkEAQMHEAkFFA==
TUNUMRIHQEIPAAAAAAADGBEABB0CXRMABDUCPhMBBBMDFhEBBE4CORMCBAEDWRECBD4DQhEDAmATAwRJAiQTBAQPA3YRBARBA1wRBQQDAmYTBQRDAmITBgQDA3IRBgReAj0TBwQKA28RBwQ3AwYRCAQXAjATCAQ4A1gRCQQFAk8TCQUU
TUNUMRMHQEIPAAAAAAAEBAJOFAAEGQNfEgAENQNBEgEEGAICFAEESQM8EgIEDAJpFAIEMwNjEgMEAgIxFAMERgMnEgQEFQI4FAQEPwNpEgUEFgJ5FAUEKwIZFAYEAgNkEgYEYQM/EgcECQI+FAcETgMzEggEAwILFAgEOgNTEgkECgI+FAkFFA==
TUNUMRQHQEIPAAAAAAAEBANREwAEDgIIFQAEOwIdFQEEHQMGEwEEVQNrEwICEhUCBDYDMxMDBAwCKBUDBEYCLxUEBAkDOxMEBEgCfxUFBAwDexMFBCsDHBMGBAgCQBUGBEsCGxUHBBoDQBMHBEgCJBUIBAkDDhMIBEUDQRMJBAcCVBUJBRQ=
TUNUMRUHQEIPAAAAAAAECAIQFgAECgMLFAAEOwMgFAEECgIGFgEEVwJEFgIEEQMWFAIEPQJ/FgMEBQMrFAMERgMxFAQECgJIFgQENQJlFgUEEgMCFAUEQANDFAYEEQIpFgYEOQMeFAcEEwITFgcERgJKFggECAMoFAgETwJPFgkEBwNYFAkFFA==
TUNUMRYHQEIPAAAAAAAECAMTFQAEDQIvFwAEQwMKFQEEGgJrFwEEPANHFQIECAIlFwIERgJBFwMDAxUDBEACHxcEBBUDSxUEBDUDaRUFBB0CLBcFBDkCORcGBA0DLBUGBDkCKBcHBBMDFxUHBEYDTRUIBAcCDhcIBEACGxcJBBADUhUJBRQ=
TUNUMRcHQEIPAAAAAAAEDAIQEAAECQMyFgAEOwIJEAEEIgNvFgEERQMoFgIEBAJCEAIEQgNEFgMEDQIxEAMEMgMiFgQEBgIsEAQEWAJbEAUECQMuFgUELQIhEAYECwM8FgYERwMsFgcEHQIlEAcEPAIgEAgEBgMSFggEQAMdFgkEFAJuEAkFFA==
TUNUMRgHQEIPAAAAAAAEAQNHIAADWh8ABAMCchkABCECTxAABDADcSABBAcCKRABBBIDLh8BBAICdhkBBC4CYhkCBBMDWiACBAEDYx8CAjcQAgQ2Al4ZAwQVAm0QAwQIA14fAwQDAw4gAwQuAzQgBAQBAkMQBAQCAx4fBAQEAmkZBARVAngQBQQLA1gfBQQCAz4gBQQBAicZBQQvAzggBgNCHwYEHAJOEAYEAgIuGQYENwMfHwcCaRkHBAICaRAHBAkDTiAHBEsDJyAIBAECKhkIBAoDOh8IAlwQCAQyAmUZCQQFAxAgCQQHAncQCQQKAwUfCQUo
TUNUMRkHQEIPAAAAAAAEBAN1GAAEEwJmGgAEUQJLGgEECAN5GAEELgNlGAIEHAJJGgIELwNhGAMEAgJFGgMEVQNsGAQEAgJ8GgQEXgJYGgUEBAMrGAUESgJvGgYEAwMxGAYEOANsGAcECwJqGgcEMwI+GggEGAMuGAgEPANoGAkEBwI8GgkFFA==
TUNUMRoHQEIPAAAAAAAEGANoGQAEDAI3GwAEMQI3GwEEFANNGQEESQJSGwIECgNNGQIEMQNHGQMEFQJrGwMEQgJ3GwQDABkEBF4DXBkFBAMCcxsFBEoCERsGBAEDcRkGBDMCZRsHBBQDbhkHBDMDQRkIBA8CPRsIBE0DQBkJBAcCCRsJBRQ=
TUNUMRsHQEIPAAAAAAAEAwIzHAAEIgM5GgAEMQM6GgEECQIdHAEETQIaHAIEBQNVGgIEPgJCHAMEEwNuGgMEQgN6GgQEAgI+HAQEXwN1GgUEAwJQHAUEMAIdHAYEFQMUGgYENQNnGgcEDAIjHAcESwNBGggEEQJyHAgEQgJwHAkDDBoJBRQ=
TUNUMRwHQEIPAAAAAAAEAwM2GwAEAQI1HQAEWgMgGwEEEAIcHQEEPQMdGwIEEAJJHQIELgISHQMEBQNFGwMEVwNCGwQEDgIxHQQEOAIwHQUEGwNSGwUEMAMgGwYEAQJ6HQYEVgMnGwcEBQJVHQcEUwIDHQgEAwN1GwgEQgNzGwkECwJ1HQkFFA==
TUNUMR0HQEIPAAAAAAAEBQM5HAAECgIKHgAEXQJhHgEEAwMfHAEEOgJpHgIEEgNMHAIELgMUHAMECAIAHgMEYwM0HAQEAwIeHgQENQMyHAUEEgIPHgUEOgN9HAYEBwJmHgYEUwIdHgcDWBwHBEcCAB4IBAwDBxwIBEUCKx4JBAwDdxwJBRQ=
TUNUMR4HQEIPAAAAAAAEEAMMHQAEAgIPHwAESgJMHwEEEQNjHQEEPgNsHQIEFAJrHwIENQMCHQMEFwJQHwMELgIcHwQEIQMhHQQERwMSHQUEBgIjHwUELQJXHwYEDwNpHQYEQgJCHwcEEAMgHQcERwMCHQgEBQJoHwgEQgIeHwkECQMvHQkFFA==
TUNUMR8HQEIPAAAAAAAEAQJXGAAEEAMTHgAESgNPHgEEEwIsGAEERgJhGAIECgNuHgIESgJbGAMEAQNTHgMELgMfHgQEBAIaGAQEZQJWGAUEBAMnHgUELQNZHgYEAQI/GAYEUANFHgcEBgIdGAcEVwNqHggECwI2GAgENgMgHgkEEgIBGAkFFA==
TUNUMSAHQEIPAAAAAAACWhgABAEDRCcABBACOyEABBEDPCgABCkDMycBBAcCPRgBBAMDKigBBBcCFiEBBEMCVBgCBAMCKiECBAYDGigCBAEDPCcCBD4DSycDBAgDUygDBAYCJiEDAlMYAwQsAgohBAQCAiQYBAQIAxAoBAQIA24nBARCA3IoBQQMAiQhBQQFA04nBQQGAikYBQQxAkcYBgQIAxIoBgQMA1snBgQNAmYhBgQqA3onBwQBAzYoBwQTAnIhBwQBAh4YBwQ6AhshCAQCAxonCAQNAgoYCAQCAy4oCAQ5A0coCQQDAwonCQQDAlwYCQQaAhAhCQUo
TUNUMSEHQEIPAAAAAAAEEwM+IAAEEQIAIgAEQgIEIgEECgMYIAEEMgJ1IgIEFAMuIAIERAInIgMEEAMpIAMELAMNIAQEAQIhIgQETQIOIgUEEwMoIAUEOQIiIgYEJQNpIAYELwJnIgcEDwN0IAcEPAMdIAgEDAJWIggETgJLIgkEEgMTIAkFFA==
TUNUMSIHQEIPAAAAAAAEHQJGIwAEBwMDIQAEMgIAIwEEDwMGIQEEPAN4IQIEGgIkIwIEMwJhIwMECwMrIQMEPQMkIQQEDAIMIwQEQQMQIQUEHAIvIwUEMAMlIQYEGAIjIwYEPANpIQcEGwJ+IwcEPANZIQgEBQIUIwgEQwIMIwkEBQNOIQkFFA==
TUNUMSMHQEIPAAAAAAAEDgIvJAAEDwNKIgAEOgMDIgECOSQBBEsCZyQCBBoDJiICBDICGyQDA2QiAwRWAw8iBAQHAnkkBAQ8Al0kBQQYAzIiBQRJAyciBgQGAj4kBgRIAgckBwQIAwAiBwRCAxgiCAQCAhkkCAQ9AgEkCQQEAw8iCQUU
TUNUMSQHQEIPAAAAAAAEAgIjJQAEDAMzIwAESgM9IwEEAgJcJQEESQNqIwIEHQIdJQIEMAMeIwMEFgJcJQMESAN9IwQEDgIXJQQELgNfIwUEHQJyJQUELQJbJQYEHQNAIwYESAMKIwcEBAJ1JQcEQwI/JQgEBAMbIwgEPQMDIwkEFAIOJQkFFA==
TUNUMSUHQEIPAAAAAAAEAgMmJAAEGwIyJgAEPQNfJAEEEAI+JgEESgJgJgIECwMgJAIELgIXJgMEFwNeJAMERgJEJgQEDwMZJAQELwJEJgUEHAN1JAUELQNdJAYEEQIjJgYEWQN5JAcEAQIgJgcEQgNDJAgEBgIIJggETgJjJgkEAQMQJAkFFA==
TUNUMSYHQEIPAAAAAAAEDQJcJwAEDwM2JQAEPAInJwEEEQNBJQEESgNkJQIECAJMJwIEMQMbJQMEGAIHJwMEOQIIJwQEDANIJQQEPgNGJQUEFQJ1JwUEQAI6JwYEBQMnJQYEOwInJwcEHwMkJQcESAMLJQgEAgImJwgEPgIJJwkEDQNlJQkFFA==
TUNUMScHQEIPAAAAAAAEAgJBIAAECwNeJgAEQAIwIAEECwMpJgEEZANPJgIEAQI5IAIEPgJJIAMECgMLJgMEOAMKJgQECwJqIAQEUwJLIAUEAQN5JgUEQAM9JgYECwJZIAYENQMqJgcEAQJ2IAcEVAIXIAgEFQMoJggENwIIIAkEBwMMJgkFFA==
TUNUMSgHQEIPAAAAAAAEEgISKQAEBgNKLwAECgIDIAAEAgN7MAAELQNoMAEEAQNxLwEEAwISIAEECwI7KQEERgNnLwIEBAIQKQIDBzACBA4CVyACBEICDCkDBAMDMi8DBAECMSADBAgDYTADBDUCViAEBAUDUy8EBAgCFykEBAUDJTAEBDcDLC8FAk0gBQQPAjIpBQQOA3swBQQtA1UwBgQEAwovBgQCAhwgBgQRAlcpBgQzAgMgBwQMAygwBwJqKQcEDwNYLwcEMAIZKQgEEgMkMAgEAwIEIAgEDgNELwgEKgIXIAkCRSkJBAwDLzAJBAcDby8JBSg=
TUNUMSkHQEIPAAAAAAAECQJ3KgAECAMVKAAESgJCKgEEBgM/KAEESgMTKAIEAQIQKgIESwI1KgMEBAMPKAMEPgJQKgQEEwMZKAQEPwIuKgUEDQM1KAUEPAI2KgYEGANZKAYEOQI8KgcEBgNuKAcEQAMbKAgEFgI7KggEOQNIKAkEAQIeKgkFFA==
TUNUMSoHQEIPAAAAAAAECQN6KQAEEgJTKwAEPwNGKQEEDwInKwEEOQJCKwIECgMTKQIEQAJMKwMECgM3KQMEPgJVKwQEBANUKQQESwJqKwUEBwMxKQUESQM5KQYEFQIGKwYEPAM/KQcEFAJtKwcESAM/KQgECAI4KwgEMQMgKQkEEwJ6KwkFFA==
TUNUMSsHQEIPAAAAAAAEEwJbLAAECANVKgAETgIlLAEEAQMqKgEENQIXLAIEAwNGKgIESwNPKgMEGgJZLAMELwNZKgQEEwJbLAQEPQNtKgUEEQJ8LAUEUwI3LAYEAQMIKgYETQJALAcEAwNxKgcEQgITLAgEDwM8KggEPAJaLAkECQN9KgkFFA==
TUNUMSwHQEIPAAAAAAAEEgJlLQADXysABFMCWC0BBAMDKCsBBDYDGysCBBoCTy0CBEUCZS0DBAgDXCsDBEIDXisEBA4CAS0EBD8DfisFAlctBQRJAnMtBgQJAzsrBgQ7AistBwQTA0QrBwRFAxYrCAQMAh8tCAQ/A14rCQQRAgAtCQUU
TUNUMS0HQEIPAAAAAAAEAgJLLgAEEANoLAAEQQIjLgEEEwNcLAEETwJILgIEBQNSLAIEPAIZLgMECANoLAMEQwJ3LgQEFgMFLAQEQANZLAUEBAI5LgUERAN1LAYEDgIbLgYENwMuLAcEHAI9LgcEMAIDLggEGAMhLAgEMAJNLgkEIAMELAkFFA==
TUNUMS4HQEIPAAAAAAAEAgNOLQAEEQIjLwAEOQIbLwEEBgMmLQEEUwJQLwIEDwNKLQIEPQIsLwMEAwMbLQMESwN7LQQEAgJ2LwQEQAI2LwUEGAM7LQUEQgIcLwYEEAMfLQYEUwNBLQcEAgIQLwcELQJmLwgDBi0IBEgDTy0JBB0CfS8JBRQ=
TUNUMS8HQEIPAAAAAAAEFAMnLgAEBAJGKAAENQMfLgEEBgJtKAEEUgNTLgIEAgJjKAIESwMuLgMEDgIwKAMERAN4LgQEAQJQKAQEPgM5LgUEBQIpKAUEUAIHKAYEBAMfLgYEXwJWKAcEBgMTLgcELQNqLggEIAJAKAgEPwJsKAkEBgMBLgkFFA==
TUNUMTAHQEIPAAAAAAAEFQMLNwAEAwMyOAAEBwJ1MQAEBAI+KAAEKQMxNwEEBAJ6KAEECwIeMQEEEQMmOAEEMwIpMQIECwJ9KAIECgMxNwIECgMeOAIELwNgNwMEEwIgMQMEBgJaKAMEBQNAOAMEJwJoMQQEDQM+NwQEBwMYOAQEBgJvKAQERQMJOAUEBwMoNwUECQJfKAUEAQI5MQUEKgMWNwYEAQIgKAYEFgNAOAYEBgIiMQYEOgMnOAcCYygHBBADFTcHBAgCUDEHBDoCaSgIBAcDSjcIAkYxCAQCAy04CAQvAh4xCQQPAikoCQQIAxs4CQQIA103CQUo
TUNUMTEHQEIPAAAAAAAEHwN4MAAEAwIgMgAEOwMiMAEEEQILMgEELgIUMgIEBAMsMAIEWgIlMgMECAMjMAMEMwNrMAQEFQJpMgQEWwIuMgUEAgM9MAUELwJUMgYEGQMkMAYEPgJLMgcEFQNTMAcEOQJ+MggECQNKMAgEMgMiMAkEEQJUMgkFFA==
TUNUMTIHQEIPAAAAAAAEFQIkMwAEDQMiMQAETAMNMQEEAgJsMwEEKwMXMQIEHgJjMwIEPAJLMwMEAwMnMQMEQQI7MwQEEQNtMQQESwJ0MwUEEAMxMQUEMQNYMQYEEgJ7MwYERQNOMQcEEAIkMwcEOgJeMwgEAwMBMQgETQNXMQkEEwJNMwkFFA==
TUNUMTMHQEIPAAAAAAAEFAJrNAADJzIABEUCdTQBBBcDbjIBBDYCUjQCBBMDZjICBDwDTjIDBAMCKjQDBEEDPzIEBBACbjQEBEwDdzIFBAkCGTQFBEoDfTIGBAUCejQGBEICGTQHBA4DKDIHBDoDYjIIBAgCDzQIBFYCZTQJBAUDUDIJBRQ=
TUNUMTQHQEIPAAAAAAAECgIHNQAECgNuMwAEOwJrNQEECgN4MwEETgNVMwIEDQJRNQIERQMtMwMEAQJqNQMEUANxMwQECQJmNQQESwMcMwUEBgJ4NQUEOAJuNQYEEQN+MwYEQgMcMwcECgIRNQcENAJFNQgEEQMTMwgESgIlNQkEDANoMwkFFA==
TUNUMTUHQEIPAAAAAAAECgMKNAAECAIANgAEPQNuNAECLTYBBFsCFDYCBAoDVDQCBD8CXjYDBAgDbTQDBDwCADYEBB0DaDQEBEsCCTYFBAYDezQFBDgDcTQGBBECOzYGBEwDFTQHBAMCMjYHBDEDSTQIBAsCODYIBEkCRzYJBAYDKDQJBRQ=
TUNUMTYHQEIPAAAAAAAEDAIzNwAEBgMCNQAEPgMwNQEECgJqNwEEUQMXNQIEAwJuNwIERQNhNQMEBQJLNwMEPgMCNQQEIwJoNwQEQQIONwUEAwMLNQUERAIONwYEDQM+NQYESwJrNwcEBAM0NQcEPQM6NQgEEgIENwgENgNKNQkEFAJpNwkFFA==
TUNUMTcHQEIPAAAAAAAEDAM1NgAECAIJMAAEOQItMAEEDQNsNgEEVQNwNgIEBwIuMAIEOgJeMAMECQNONgMESgI6MAQEFwNqNgQEQQMSNgUEAgIkMAUENQITMAYEDwMQNgYEWANuNgcCEjAHBEoCRjAIBAkDCDYIBEoCWjAJA202CQUU
TUNUMTgHQEIPAAAAAAAEEwN6PwAEAwIWMAAEAgIHOQAESAMePwEECwJqOQECdjABBD0DPj8CBBYCXzkCAn4wAgQsA1Q/AwQBAiU5AwQgAn0wAwQsAk05BAQQAnkwBAQNAxk/BAQ+AgcwBQQFAks5BQQGA3U/BQQyAk05BgQMAxs/BgQJAiUwBgQ4Axs/BwQHAmIwBwQEAng5BwRKAlY5CAQQAm4wCAQEAxs/CAQuAg85CQQQAwM/CQQDAlkwCQUe
TUNUMTkHQEIPAAAAAAAEDgI0OgAECwMKOAAENgIwOgEEHQNuOAEELgImOgIEJQNhOAIELQJdOgMDKDgDBE0DUTgEBAICAzoEBF8DTzgFBAICRzoFBDYDUTgGBAYCNDoGBFMDezgHBAoCMjoHBEADWTgIBAkCYDoIBDoDEjgJBAECYToJBRQ=
TUNUMToHQEIPAAAAAAACCjsABA4DNzkABEEDMzkBBB8CXzsBBCwDKjkCBAUCCjsCBE0DXzkDBAkCajsDBEcDBTkEBB0CBjsEBEUCLjsFA0k5BQQ8Azc5BgINOwYEXQM2OQcEAgIdOwcERQJVOwgEAQNjOQgEPANlOQkEAgJHOwkFFA==
TUNUMTsHQEIPAAAAAAADDjoABB0CTTwABDcCHjwBBBoDYzoBBDIDDjoCBAYCVDwCBFADbDoDBAICADwDBFcCajwEBAoDCjoEBEUDMToFBAICLTwFBDoDDzoGBBkCEjwGBD0CUjwHBAkDIDoHBEUDVzoIBAcCNzwIBDgDSToJBBgCBTwJBRQ=
TUNUMTwHQEIPAAAAAAAECQJKPQAEFANROwAENwMiOwEEHQJ7PQEENQNYOwIEBAInPQIERgIQPQMEBgMDOwMESwJEPQQEDANsOwQERwJNPQUECgMwOwUEUAIOPQYEAwMVOwYEPQNUOwcEAQIkPQcEUwJJPQgEAQM6OwgEOgIrPQkEFQMHOwkFFA==
TUNUMT0HQEIPAAAAAAAECQNNPAAEDQIRPgAEOAJ4PgEEIwN+PAEEOgMrPAIEBQIePgIEQAMTPAMECAJsPgMESQNGPAQEFwJSPgQEMQITPgUECwNRPAUEWAIUPgYEAgMRPAYEQQIDPgcDJzwHBFMDTDwIBAoCbT4IBDIDLzwJBAsCCj4JBRQ=
TUNUMT4HQEIPAAAAAAAEFwMUPQAECAI1PwAEMAN7PQEECAIqPwEEWgMhPQIEAwIqPwIEOQI8PwMEDQNvPQMEPAIoPwQEJANVPQQEMQMWPQUEFwIzPwUESwIxPwYDFz0GBDECfT8HBBMDBj0HBF0DcT0IAlM/CAQ9Aww9CQQFAlM/CQUU
TUNUMT8HQEIPAAAAAAAEEwJ3OAAECwM3PgAEOAMtPgEECQIbOAEESQI6OAIECgMtPgIEOAJQOAMDPj4DBEkDKz4EBCECFjgEBEoCcjgFAzY+BQQ+Ahc4BgQNAzQ+BgQyAwA+BwQCAhk4BwRqAhc4CAQEA1Y+CAQ7AgE4CQQHA1Y+CQUU
