# Rogue ONU Alert Desk

An HTTP service on Postgres that watches burst-timing reports for ONUs that transmit outside their windows. SPEC.md describes it.
