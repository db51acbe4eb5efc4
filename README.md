# Event field collector

A TCP server that collects tracking events, and reports how their fields changed between releases.

    AUTH token                            signs in, with a token from TOKENS
    EVENT source release event {json}     saves a record, and replies with its number
    RECORD source release event number    returns a record as it was sent
    PROFILES [source [release]]           lists the profiles
    PROFILE source release event          shows a profile's fields
    COMPARE source old new [event]        lists what changed between two releases
    REPORT source name {json}             declares the fields that a report reads
    RETIRE source name                    removes a report
    REPORTS source                        lists the reports
