service,earliest,latest,message
gateway,2027-01-07T14:03:02.1Z,2027-01-07T14:03:02.1Z,deploy started
gateway,2027-01-07T14:03:14.25Z,2027-01-07T14:03:14.25Z,first 502
gateway,2027-01-07T14:03:15.9Z,2027-01-07T14:03:15.9Z,502
gateway,2027-01-07T14:03:16.4Z,2027-01-07T14:03:16.4Z,502
gateway,2027-01-07T14:03:17.05Z,2027-01-07T14:03:17.05Z,502
gateway,2027-01-07T14:03:21.3Z,2027-01-07T14:03:21.3Z,circuit opened
gateway,2027-01-07T14:03:52.7Z,2027-01-07T14:03:52.7Z,circuit closed
checkout,2027-01-07T14:03:11Z,2027-01-07T14:03:15Z,slow query
checkout,2027-01-07T14:03:12Z,2027-01-07T14:03:18Z,pool exhausted
checkout,2027-01-07T14:03:13Z,2027-01-07T14:03:19Z,timeout
checkout,2027-01-07T14:03:14Z,2027-01-07T14:03:20Z,timeout
checkout,2027-01-07T14:03:15Z,2027-01-07T14:03:23Z,timeout
checkout,2027-01-07T14:03:19.5Z,2027-01-07T14:03:19.5Z,health check failed
checkout,2027-01-07T14:03:47Z,2027-01-07T14:03:51Z,pool recovered
payments,2027-01-07T14:03:16Z,2027-01-07T14:03:17Z,retry
payments,2027-01-07T14:03:20Z,2027-01-07T14:03:21Z,retry
payments,2027-01-07T14:03:28Z,2027-01-07T14:03:29Z,retry
payments,2027-01-07T14:03:44Z,2027-01-07T14:03:45Z,retry succeeded
postgres,2027-01-07T14:03:05Z,2027-01-07T14:03:13Z,lock taken by migration
postgres,2027-01-07T14:03:33.4Z,2027-01-07T14:03:33.4Z,migration canceled
postgres,2027-01-07T14:03:32Z,2027-01-07T14:03:42Z,lock queue drained
billing-cron,2027-01-07T14:03:00Z,2027-01-07T14:03:59.999Z,run skipped (logged to the minute)
