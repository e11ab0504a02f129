// The limit on a client's writes.
part of access

pub data ClientLimits { writes_per_day: Int }

// Even a write that adds nothing to the file can store an idempotency key for a day.
fn count_write(caller: SignedIn<Text>, request: http.Request) {
  if caller.role != Int(Role.client) or not request.may_write() { return }

  n = settings.Given<ClientLimits>.get().writes_per_day
  rate.enforce(rate.Rate { name: "client writes", n, per: 24h }, caller.id)
}
