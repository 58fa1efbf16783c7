// Resuming a payload that has arrived in part.
import server/scenarios { kill, start }
import /src/club { save, send_sync, sign_up, steps, sync_device }
import /src/device { Device, Given, Partial }
import /src/main { with_server }

test "a large article arrives in pieces, across a restart and lost replies" with scenarios {
  with_server(() => {
    ana = sign_up("ana")
    _ = save(ana, "motor", 0, steps(50))
    _ = save(ana, "small", 0, "")
    var phone = Device {}
    for _ in 0..5 {
      _ = ana.post("/sync", phone.request(900))
      received = sync_device(ana, edit phone, 256)
      expect received.left == 2 and not phone.copies.has("small")
      kill()
      start([])
    }

    expect sync_device(ana, edit phone, 256).summary() == "whole motor, whole small"
    expect phone.copies.get("motor")?.text == steps(50)
  })
}

test "a reply that's cut at any byte is resumed from there" with scenarios {
  with_server(() => {
    ana = sign_up("ana")
    var phone = Device {}
    _ = save(ana, "motor", 0, steps(20))
    _ = sync_device(ana, edit phone, 1_000)
    _ = save(ana, "motor", 1, steps(22))
    _ = save(ana, "radio", 0, steps(2))

    reply = ana.post("/sync", phone.request(256))
    for arrived in 0..reply.bytes().size {
      var unlucky = copy phone
      unlucky.receive_cut(reply.bytes()[..arrived], 256)
      offset = unlucky.pieces.values().sum(begun => begun.bytes.size)
      expect (sync_device(ana, edit unlucky, 256).frames.first()?.start else 0) == offset
      expect unlucky.copies.values().map(kept => kept.text) == [steps(22), steps(2)]
    }
  })
}

test "many begun transfers are finished four at a time, and lose nothing" with scenarios {
  with_server(() => {
    ana = sign_up("ana")
    var phone = Device {}
    for i in 0..8 {
      _ = save(ana, "a{i}", 0, steps(20))
      phone.editing = ["a{i}"]
      _ = sync_device(ana, edit phone, 256)
    }

    _ = save(ana, "new", 0, "First")
    for left in [5, 0] {
      received = sync_device(ana, edit phone, 10_000)
      expect received.frames.count(frame => frame.start > 0) == 4 and received.left == left
    }
  })
}

test "a transfer that can't be resumed starts again" with scenarios {
  with_server(() => {
    ana = sign_up("ana")
    for base in 0..3 { _ = save(ana, "motor", base, steps(50 + 10 * base)) }
    held: List<(Text, Given)> = [("motor", :number(2))]
    fresh = send_sync(ana, budget: 256, held: held).bytes()
    for begun in [
      Partial { from: 1, version: :number(3), offset: 400 },
      Partial { from: 0, version: :number(2), offset: 1_190 },
      Partial { from: 2, version: :number(4), offset: 10 },
      Partial { from: 0, version: :number(3), offset: 1_400 },
      Partial { from: 2, version: :number(3), offset: 99_999_999_999 },
    ] {
      expect send_sync(ana, budget: 256, held: held, partial: [("motor", begun)]).bytes() == fresh
    }
  })
}
