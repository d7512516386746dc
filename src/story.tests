// How tests read notices. It goes by the JSON's own words, as a gateway would.
import json
import ./notices { Line }

// Each line of the output in brief, such as one of these:
//   1 recalled gikomba>ngara 34000 otieno refused
//   dispute 1 gikomba>ngara 34000 otieno picked_up
//   kibera short no_partner
//   summary
pub fn story(output: Str) -> List<Text> { output.lines().map(in_brief) }

// Just the lines of the story that come from `trip` notices.
pub fn trip_story(output: Str) -> List<Text> { story(output).filter(line => line[0].is_digit()) }

fn in_brief(line: Str) -> Text {
  expect json.decode_strict<Line>(line) succeeds
  notice = json.parse(line)
  var told = match notice.at("type").text() {
    "trip" => "{notice.at("trip").int()} {notice.at("event").text()}"
    "dispute" => "dispute {notice.at("trip").int()}"
    "shortage" => return "{notice.at("kiosk").text()} short {notice.at("reason").text()}"
    else => return "{notice.at("type").text()}"
  }

  told += " {notice.at("giver").text()}>{notice.at("receiver").text()} {notice.at("amount").int()}"
  for field in ["runner", "reason", "said"] {
    if notice.at(field).opt_text() is some(word) { told += " {word}" }
  }

  told
}
