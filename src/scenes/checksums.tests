// Versions that are given with a CRC.
import json
import server/scenarios { TestClient }
import /src/club { begun_copy, mark_urgent, send_sync }
import /src/device { Given, Partial }
import /src/main { with_server }
import /src/samples { Sample, club_with, fan_1, fan_2 }

// A restore has lost another version 2, whose CRC was 74763446. Returns a member.
fn member_of_restored_club() -> TestClient {
  (admin, ana) = club_with([fan_1, Sample { ..fan_2, text: "{fan_2.text} Never 2 uF." }])
  _ = mark_urgent(admin, "fan", 2)
  ana
}

const whole_fan = """
  whole fan 0 2 fans urgent 4bde61fa 49
  Unplug the fan. Fit a 4 uF capacitor. Never 2 uF.
  end 0 500

  """

test "a held copy with another CRC counts as no copy" with scenarios {
  with_server(() => {
    ana = member_of_restored_club()
    for lost in ["2:74763446", "1:74763446", "9:4bde61fa", "999999999:00000000"] {
      expect send_sync(ana, held: [("fan", :text(lost))]).body == whole_fan
    }

    for same in [Given.text("2:4bde61fa"), :number(2)] {
      expect send_sync(ana, held: [("fan", same)]).body == "end 0 500\n"
    }

    for same in [Given.text("1:218aa448"), :number(1)] {
      expect send_sync(ana, held: [("fan", same)]).body == """
        patch fan 1 2 fans urgent 4bde61fa 34
        [[22,1,"4"],[13,0,". Never 2 uF"]]
        end 0 500

        """
    }
  })
}

test "a transfer of a text with another CRC starts again" with scenarios {
  with_server(() => {
    ana = member_of_restored_club()
    expect send_sync(ana, partial: [("fan", begun_copy(:text("2:74763446"), 10))]).body == whole_fan
    expect send_sync(ana, partial: [("fan", begun_copy(:text("2:4bde61fa"), 10))]).body == """
      whole fan 0 2 fans urgent 4bde61fa 10+39/49
       fan. Fit a 4 uF capacitor. Never 2 uF.
      end 0 500

      """

    // The patch's target is the server's, but the copy that it was for isn't.
    begun = Partial { from: 1, version: :text("2:4bde61fa"), offset: 10 }
    reply = send_sync(ana, held: [("fan", :text("1:74763446"))], partial: [("fan", begun)])
    expect reply.body == whole_fan
  })
}

test "a string that isn't a version and a CRC is refused" with scenarios {
  with_server(() => {
    ana = member_of_restored_club()
    for bad in [
      "2",
      "2:7476344",
      "2:4BDE61FA",
      "0:00000000",
      "",
      ":4bde61fa",
      "2:04bde61fa",
      "2:+bde61fa",
      "2:4bde61fa:",
      "2:4bde61fa ",
      "02:4bde61fa",
      "+2:4bde61fa",
      "-2:4bde61fa",
      "1000000000:4bde61fa",
    ] {
      expect send_sync(ana, held: [("fan", :text(bad))]).status() == 400
      expect send_sync(ana, partial: [("fan", begun_copy(:text(bad), 10))]).status() == 400
      body = json.object().put("base", bad).put("text", "").finish()
      expect ana.put("/articles/fan", body).status() == 400
    }
  })
}

test "an edit to a text with another CRC is refused, and leaves no trace" with scenarios {
  with_server(() => {
    ana = member_of_restored_club()
    garbling = `{"base":"2:74763446","patch":[[0,3,"Grease"]]}`
    for body in [garbling, `{"base":"2:74763446","text":"Grease it."}`] {
      refused = ana.put("/articles/fan", body)
      expect refused.status() == 409 and refused.text_at("error") == "unknown_base"
    }

    expect ana.get("/articles/fan").int_at("version") == 2
    for _ in 0..2 {
      saved = ana.put("/articles/fan", `{"base":"2:4bde61fa","patch":[[0,6,"Disconnect"]]}`)
      expect saved.body == `{"version":3}`
    }

    expect ana.get("/articles/fan").text_at("text")
      == "Disconnect the fan. Fit a 4 uF capacitor. Never 2 uF."
    expect ana.put("/articles/fan", garbling).text_at("error") == "unknown_base"
    reply = send_sync(ana, held: [("fan", :number(2))])
    expect reply.body.starts_with("patch fan 2 3 fans routine ")

    // A base that the server does have can still lose to a later version.
    expect ana.put("/articles/fan", `{"base":"2:4bde61fa","text":""}`).text_at("error")
      == "conflict"
  })
}
