stet 55 sha384:26ddffcae810c9e652173bd82c143449b901fbec22662ef3d37be99e9c436ea6b13803723d2f2c6d0cbd96cded67af8a

// All that this program may access. If its code needs more, stet check says what to add.
limits src/main.stet
  may listen on ($HOST or 127.0.0.1):($PORT or 8080)
  may connect to $DATABASE_URL

  // One file says which rows a statement can reach.
  only src/access may use server/tables
  only src/corrections may use src/access.pending_runs

  // These take a connection before the handler could queue, so they only suit a new project.
  only src/projects may use verbs.Verbs.change
  nobody may use verbs.Verbs.change_after, verbs.Verbs.change_then

  // An upload has to wait for its turn before it locks its project.
  only src/writes may use src/access.admit_upload

  // This waits in the database, where its sender's other writes would queue behind it.
  nobody may use members.log_out

  // An opt-out could reach a project's rows with no membership.
  only src/access may use api_keys_sql.tenant, members_sql.member_names
  only src/writes, src/upload_keys may use idempotency_sql.write
  only src/corrections may use jobs_sql.run_due_as_owner
  only src/runs may use http.Response.any_repeat
  nobody may use db.unchecked, other opt-outs
