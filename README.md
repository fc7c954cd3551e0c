# Call record rating service

An HTTP service, written in Stet, that prices call detail records and keeps its data in Postgres.
