// The tables. The tests check every statement in the program against them.
import server/db
import server/db_group
import server/db_rules
import server/jobs_sql

part migrations
