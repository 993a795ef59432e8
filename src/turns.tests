import server/scenarios { anonymous, set_disk_fault }
import ./scenes { add_item, member, split_tomato, titles, with_topics }

// A change takes no time in a scene, so these sleep in its place. test/load.py has real ones.
test "other writes wait for a long edit, through each try of it"
    with Door = semaphore.Semaphore.new(1) {
  began = Clock.monotonic()
  (edited, waited) = tasks.all(
    () => {
      var tries = 0
      hold_door(() => until_not_dropped(() => {
        _ = tasks.sleep(15s)
        tries += 1
        if tries < 3 { fail error.new(503, "it was dropped") }
        http.empty(204)
      }))
    },
    () => tasks.map_index(3, i => {
      _ = tasks.sleep(1s + 15s * i)
      wait()
      Clock.monotonic() - began
    }),
  )

  expect edited.status == 204 and waited == [45s, 45s, 45s]
}

test "an edit is tried again only if the store may have dropped it, and only while it has time" {
  (status, duration, expected_tries) =
    each((503, 1s, 1), (409, 15s, 1), (504, 15s, 1), (503, 50s, 3))
  var tries = 0
  expect tasks.limit_waits(120s, () => until_not_dropped(() => {
    _ = tasks.sleep(duration)
    tries += 1
    fail error.new(u16(status), "it failed")
  })) fails error.Error { .. }

  expect tries == expected_tries
}

test "a write that runs out of time at the door gets 503, and leaves it free"
    with Door = semaphore.Semaphore.new(1) {
  _ = tasks.all(
    () => hold_door(() => tasks.sleep(10s)),
    () => {
      _ = tasks.sleep(1s)
      expect tasks.limit_waits(5s, wait) fails error.Error { status: 503, .. }
    },
  )

  expect tasks.limit_waits(1s, wait) succeeds
}

test "writes that are sent during a slow split come after it, and reads don't wait" with scenarios {
  with_topics(curator => {
    item = add_item(curator, "Cherry salad", ["topics:Tomato"])
    reader = member("ann", "reader")
    set_disk_fault(:slow(50s))
    (outcome, statuses) = tasks.all(
      () => split_tomato(curator.with_timeout(2m)),
      () => {
        scenarios.wait(1s)
        set_disk_fault(:ok)
        expect titles(reader, "/items?all_of=topics:Tomato") == ["Cherry salad"]
        (patient, stranger) = (curator.with_timeout(2m), anonymous().with_timeout(2m))
        tasks
          .map_index(5, i => match i {
            0 => patient.patch(item, `{"title":"Plum salad"}`)
            1 => patient.post("/items", `{"title":"Soup","tags":["topics:Cherry"]}`)
            2 => scenes.merge_into(patient, "Plum", "Cherry")
            3 => stranger.post("/join", "name=bo&password=bo+password", :form)
            else => reader.with_timeout(2m).post("/logout", "")
          })
          .map(reply => reply.status())
      },
    )

    expect outcome.int_at("moved") == 1 and statuses == [200, 201, 200, 200, 204]
    expect titles(curator, "/items?all_of=topics:Cherry") == ["Plum salad", "Soup"]
  })
}
