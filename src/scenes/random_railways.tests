// Compares the server with a model, on the random railways that railway.tests builds.
import ../fixtures/requests { add_account }
import ../main { with_server }
import ../railway { Clients, Railway }

with main

fn with_random_railway(seed: u64, scene: fn(edit Railway)) {
  with_server(() => {
    clients = Clients {
      staff: add_account("trevor", :track_staff),
      officer: add_account("tess", :traffic_officer),
      growers: [add_account("gina", :grower), add_account("ned", :grower)],
    }

    var built = railway.build(clients, seed)
    scene(edit built)
  })
}

test "plans on a random railway agree with the model" (seed: u64) {
  set_time_limit(120s)
  with_random_railway(seed, built => {
    for _ in 0..8 { built.propose() }
    built.expect_agreement()
  })
}

test "a random railway agrees with the model as runs are booked and limits change" (seed: u64) {
  set_time_limit(120s)
  with_random_railway(seed, built => {
    for _ in 0..40 {
      built.step()
      built.expect_agreement()
    }
  })
}

test "a random railway agrees with the model as reports are corrected" (seed: u64) {
  set_time_limit(120s)
  with_random_railway(seed, built => {
    for _ in 0..20 {
      built.step()
      for _ in 0..2 { built.correct_report() }
      built.expect_agreement()
    }
  })
}

test "a random railway agrees with the model as booked bins are corrected and come in" (seed: u64) {
  set_time_limit(120s)
  with_random_railway(seed, built => {
    for _ in 0..8 { built.book_correct_and_complete() }
    built.expect_agreement()
  })
}

test "several trains on a random railway agree with the model, and are accepted" (seed: u64) {
  set_time_limit(120s)
  with_random_railway(seed, built => {
    for _ in 0..12 {
      built.clear_a_branch()
      built.step()
    }
  })
}
