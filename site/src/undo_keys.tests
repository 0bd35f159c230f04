// The keys for Undo and Redo, while the cursor is in one of the editor's fields.
import random
import test_tabs { BrowserTab, css, wait }
import ./builder {
  build_easy_climb, corner, fill_in, in_house, open_editor, play_easy_climb, width_drawn,
}
import ./player { figure }

with test_tabs

const record = "Fastest 3.0 s · Roundest 0 pieces"

// A room that's won by a jump from its boxes, which are left selected.
fn open_won_room() -> BrowserTab {
  tab = open_editor("New room")
  build_easy_climb(tab)
  play_easy_climb(tab)
  wait(1s)
  tab.click(css(".finish button", text: "Edit"))
  expect figure(tab, "best") == record
  tab.click("Boxes 1")
  tab
}

fn expect_boxes(tab: BrowserTab, width: Int, best: Str) {
  expect (width_drawn(tab, "Boxes 1"), tab.value("Width")) == (width, "{width}")
  expect figure(tab, "best") == best
}

fn expect_link_and_record(tab: BrowserTab) {
  tab.click("Share")
  expect tab.value("Link").has('#') and figure(tab, "best") == record
  tab.reload()
  in_house(tab, "Edit My room")
  expect figure(tab, "best") == record
}

test "once a width is entered, Ctrl+Z undoes it and brings the record back" {
  set_time_limit(120s)
  tab = open_won_room()
  fill_in(tab, "Width", "200")
  tab.press("ctrl+z")
  expect_boxes(tab, 120, record)
  tab.press("ctrl+shift+z")
  expect_boxes(tab, 200, "Not won yet")
  tab.press("ctrl+z")
  expect_boxes(tab, 120, record)
  expect tab.is_focused("Width")
  expect_link_and_record(tab)
}

test "Ctrl+Z puts back what dropped off a shelf that was narrowed" {
  set_time_limit(120s)
  tab = open_editor("Copy The Attic")
  tab.click("Shelf 1")
  fill_in(tab, "Width", "100")
  expect corner(tab, "Rug 2") == (220, 650)
  tab.press("ctrl+z")
  tab.click("Play")
  tab.click("Edit")
  expect width_drawn(tab, "Shelf 1") == 470
  expect ["Rug 2", "Radiator 1"].map(name => corner(tab, name)) == [(220, 440), (10, 360)]
}

test "Ctrl+Z takes back a width that hasn't been entered, and the record never goes" {
  set_time_limit(120s)
  tab = open_won_room()
  always(
    () => figure(tab, "best") == record,
    () => {
      tab.type("Width", "200")
      for _ in 0..4 {
        if tab.value("Width") != "120" { tab.press("ctrl+z") }
      }

      expect_boxes(tab, 120, record)
    },
  )
  expect_link_and_record(tab)
}

// Held keys repeat, and a field that's left enters what was typed in it.
type Step = type_in(field: Size, text: Text) | enter | leave | undo | redo | hold_undo

const fields: List<Text> = ["Name", "Width", "Height"]

// A plain list of what the fields have read, and the typing that hasn't been entered.
type Versions { all: List<List<Text>>, at: Size = 0, typed: (Size, Text)? = none }

fn Versions.enter(edit self) {
  (field, text) = @typed.take() else return
  is_refused = if field == 0 { text.is_empty() } else { text == "0" }
  if is_refused or text == @all[@at][field] { return }
  var next = copy @all[@at]
  next[field] = text
  @all.truncate(@at + 1)
  @all.push(next)
  @at += 1
}

fn Versions.follow(edit self, step: Step) {
  match step {
    :type_in(field, text) => {
      if @typed?.0 != field { @enter() }
      @typed = (field, text)
    }
    :enter | :leave => @enter()
    :undo | :hold_undo => if @typed.take() is none { @at = max(@at - 1, 0) }
    :redo => if @typed is none { @at = min(@at + 1, @all.size - 1) }
  }
}

fn take_step(tab: BrowserTab, step: Step) {
  match step {
    :type_in(field, text) => tab.type(fields[field], text)
    :enter => tab.press("enter")
    :leave => tab.focus("Boxes 1")
    :undo => tab.press("ctrl+z")
    :redo => tab.press("ctrl+shift+z")
    :hold_undo => {
      for key in ["ctrl", "z"] { tab.key_down(key) }
      for _ in 0..3 { tab.key_repeat("z") }
      for key in ["z", "ctrl"] { tab.key_up(key) }
    }
  }
}

fn random_step(edit rng: random.Rng) -> Step {
  names: List<Text> = ["My room", "Den", ""]
  numbers: List<Text> = ["100", "120", "200", "0"]
  match rng.below(12) {
    0 => :type_in(0, names[rng.below(3)])
    1..=3 => :type_in(1 + rng.below(2), numbers[rng.below(4)])
    4..=6 => :enter
    7 => :leave
    8 => :undo
    9 => :hold_undo
    else => :redo
  }
}

test "whatever is typed, entered, undone and redone, the fields and the room keep to a plain list" {
  set_time_limit(180s)
  var rng = random.new(each(0..4))
  tab = open_won_room()

  // The room's earlier changes can't be undone after a reload.
  tab.reload()
  in_house(tab, "Edit My room")
  tab.click("Boxes 1")
  var versions = Versions { all: [["My room", "120", "100"]] }
  for _ in 0..60 {
    step = random_step(edit rng)
    take_step(tab, step)
    versions.follow(step)

    entered = copy versions.all[versions.at]
    for index, field in fields {
      expect tab.value(field)
        == if versions.typed is some((at, text)) and at == index { text } else { entered[index] }
    }

    (width, height) = (width_drawn(tab, "Boxes 1"), 650 - corner(tab, "Boxes 1").1)
    expect ("{width}", "{height}") == (entered[1], entered[2])
    is_as_won = versions.all[..=versions.at].all(it => it[1] == "120" and it[2] == "100")
    expect figure(tab, "best") == if is_as_won { record } else { "Not won yet" }
  }
}

test "Ctrl+Z takes back what can't be entered as a number, and not the change before it" {
  set_time_limit(120s)
  tab = open_editor("New room")
  tab.click("Add boxes")
  fill_in(tab, "Width", "200")
  fill_in(tab, "Width", each("", "12.5"))
  tab.press("ctrl+z")
  expect_boxes(tab, 200, "Not won yet")
  tab.press("ctrl+z")
  expect_boxes(tab, 120, "Not won yet")
}
