// The articles that several files of scenes share, and the frames in which they're sent.
import server/scenarios { Reply, TestClient }
import ./club { log_in, save, sign_up }
import ./device { Given }

// One version of an article.
pub data Sample { name: Text, version: Int, topic: Text, text: Text }

fn fan(version: Int, text: Str) -> Sample { Sample { name: "fan", version, topic: "fans", text } }

pub const fan_1 = fan(1, "Unplug the fan. Fit a 2 uF capacitor.")
pub const fan_2 = fan(2, "Unplug the fan. Fit a 4 uF capacitor.")
pub const fan_3 = fan(3, "Oil it.")
pub const pump_1 = Sample { name: "pump", version: 1, topic: "pumps", text: "Prime the pump." }
pub const tv_1 = Sample { name: "tv", version: 1, topic: "tv", text: "fix ".repeat(250) }

// The `held` of a device that has just `fan_1`.
pub const only_fan: List<(Text, Given)> = [("fan", :number(1))]

pub fn save_sample(member: TestClient, sample: Sample) -> Reply {
  save(member, sample.name, sample.version - 1, sample.text, sample.topic)
}

// Returns an admin who has saved these samples in order, and the member `ana`.
pub fn club_with(samples: [Sample]) -> (TestClient, TestClient) {
  admin = log_in("admin")
  for sample in samples { expect save_sample(admin, sample).status() == 200 }
  (admin, sign_up("ana"))
}

pub fn fan_2_patch(reason: Str) -> Text {
  "patch fan 1 2 fans {reason} 037070ba 12\n[[22,1,\"4\"]]\n"
}

pub fn whole_fan_3(reason: Str) -> Text { "whole fan 0 3 fans {reason} 2ca7f09c 7\nOil it.\n" }

pub fn whole_tv(reason: Str) -> Text { "whole tv 0 1 tv {reason} 9007ddb2 1000\n{tv_1.text}\n" }

pub fn tv_piece(reason: Str, offset: Int, count: Int) -> Text {
  piece = tv_1.text[offset..offset + count]
  "whole tv 0 1 tv {reason} 9007ddb2 {offset}+{count}/1000\n{piece}\n"
}
