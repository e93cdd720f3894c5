// How wide the lanes are on the screen, and what's shown of a long name.
import extra/term_ui as ui
import ./sample
import ./sheet { Sheet }
import ./view

// The lines of the screen from the layers' names down, after these keys. So frame 1 is at index 1,
// until the sheet scrolls.
fn rows_after(shot: Sheet, typed: Str, columns: Int) -> List<Text> {
  var app = App.new(shot), session = ui.Session.new((columns, 12))
  session.send_keys(typed)
  screen =
    session.render((edit provider) => with ui.View = edit provider { view.show(edit app, "") })
  screen.text().lines()[2..].map(line => Text(line))
}

fn studio_shot() -> Sheet {
  var shot = Sheet.new(48, "Back")
  shot.apply(0, :expose(1, "BG"))
  shot.add_layer(0, "Hero")
  shot.apply(0, :expose(1, "SC12_hero_A_001"))
  shot.apply(0, :expose(3, "SC12_hero_A_002"))
  shot
}

test "a lane widens for its own names, and no other does" {
  expect rows_after(studio_shot(), "", 80)[..4] == [
    "Frame   Hero                Back       Picture",
    "    1   SC12_hero_A_001     BG         1 new",
    "    2   │                   │          1",
    "    3   SC12_hero_A_002     │          2 new",
  ]

  expect rows_after(studio_shot(), "G", 80)[1] == "   42   (SC12_hero_A_002)   (BG)       2"
}

test "the sample's lanes are 12 columns wide" {
  expect rows_after(sample.bouncing_ball(), "", 80)[0]
    == "Frame   Grass        Ball         Shadow       Sky        Picture"
}

test "a name that's too long for a lane, or for the terminal, loses its beginning" {
  long = "\rEP104_SC012_hero_left_arm_overlay_0007\r"
  expect rows_after(studio_shot(), long, 80)[1].starts_with("    1   …o_left_arm_overlay_0007 ")
  expect rows_after(studio_shot(), "", 30)[1] == "    1   …_hero_A_001 1 new"
  expect rows_after(studio_shot(), "G", 30)[1] == "   42   (…ero_A_002) 2"
  expect rows_after(studio_shot(), "", 14)[1] == "    1   …A_001"
}
