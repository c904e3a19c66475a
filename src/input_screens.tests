// Buildings, Lots, Walks, Reserved and Patterns. form.tests has the keys that edit any cell.
import ./keyboard { clear, down, escape, home, page_down, page_up, remove, right }
import ./sessions { depot_garage_after, no_garage, sample_app, screen_after, type_keys }

test "Enter steps through the uses" {
  expect screen_after("b{right}\r\r").has("Bank Tower restaurant 70,000 sq ft 800 840")
  expect screen_after("b{right}\r\r\r") == screen_after("b{right}")
}

test "a garage can be tried as a new lot" {
  garage = "laGarage\r{right}11\r"
  expect screen_after(garage).has("Garage 11 0 0 11") and not screen_after(garage).has(no_garage)
  expect screen_after("{garage}w{down.repeat(6)}{right.repeat(5)}100\r").has(no_garage)
}

test "removing a building or a lot keeps the others' walks and reservations" {
  expect screen_after("b{remove}r").has("City Hall 0 10 0 0")
    and screen_after("b{remove}l").has("Main St 280 0 0 280")
  expect screen_after("l{remove}w").has("Bank Tower 600 ✓ 1,100 far 1,400 far")
  expect screen_after("l{remove}").has("Removed Main St. Press u to undo.")
}

test "a garage's spaces count wherever its lot's do, but can't be reserved" {
  expect depot_garage_after("").any(line => line.ends_with("Spaces 611"))
  expect depot_garage_after("c").has("Spaces 280 170 81 80")
  expect depot_garage_after("l").has("Lot Spaces Garage Reserved Shared")
  expect depot_garage_after("l").has("Depot 70 11 0 81")
  expect depot_garage_after("r{right.repeat(3)}70\rl").has("Depot 70 11 70 11")
  expect depot_garage_after("r{right.repeat(3)}71\r")
    .any(line => line.contains("Not changed: Depot would have more reservations than its 70"))
}

test "the walks say which lots can be used" {
  expect screen_after("w").has("Elm Court 450 no 200 ✓ 700 far 1,000 far")
  expect screen_after("w{right}\r{clear}\r").has("Bank Tower ? 600 ✓ 1,100 far 1,400 far")
}

test "a shorter walk brings a lot into reach, unless it's not allowed" {
  grill_to_elm = "w" + down.repeat(6) + right.repeat(2)
  expect screen_after("{grill_to_elm}600\r").has(no_garage)
  expect not screen_after("{grill_to_elm}601\r").has(no_garage)
  expect not screen_after("{grill_to_elm}600\r ").has(no_garage)
}

test "the homes that could be built on a lot have walks of their own" {
  expect screen_after("w").has("Homes on Depot 950 far 500 ✓ on site 400 ✓")
  expect screen_after("w{down.repeat(9)}{right}300\r")
    .has("Homes on Depot 300 ✓ 500 ✓ on site 400 ✓")
  expect screen_after("l{remove}aNew\rw").has("Homes on Depot 500 ✓ on site 400 ✓ ?")
}

test "spaces that are reserved out of reach are marked, and still kept from the others" {
  lines = screen_after("r{right.repeat(4)}5\r")
  expect lines.has("Bank Tower 20 0 0 ! 5")
  expect lines.has("A garage is needed: at least 16 spaces, for weekend 20:00.")
}

test "a pattern's rate and hours change the demand" {
  weekend_restaurants = "p" + right.repeat(6)
  expect screen_after("{weekend_restaurants}15\rc").has("Dock Grill 120 85 35 1 · · 70 15")
  expect screen_after("{weekend_restaurants}{down.repeat(21)}50\rc")
    .has("Dock Grill 48 48 0 · · 33 15")
}

test "the caption on Patterns follows the cursor a page at a time, and its rate can be typed over" {
  var app = sample_app()
  expect type_keys(edit app, "p{right}")
    .has("Offices: cars for each 1,000 sq ft at the weekday peak")
  for (key, hour) in [
    (page_down, "09:00"),
    (page_down, "19:00"),
    (page_down, "23:00"),
    (page_up, "13:00"),
  ] {
    expect type_keys(edit app, key).has("Offices: percent of the peak at weekday {hour}")
  }

  expect type_keys(edit app, "{home}=").any(line => line.starts_with("Rate 2.90 "))
  expect type_keys(edit app, ".5\r").any(line => line.starts_with("Rate 0.50 "))
  expect type_keys(edit app, "b").has("Bank Tower office 70,000 sq ft 800 35")
}

test "a new building stays if its name is canceled, has no walk to step, and is one undo step" {
  var app = sample_app()
  expect type_keys(edit app, "ba{escape}").has("Building 8 office 0 sq ft 600 0")
  expect type_keys(edit app, "w{down.repeat(7)}{right}+")
    .has("Not changed: there's no number to change yet, so type one.")
  expect not type_keys(edit app, "ub").any(line => line.contains("Building 8"))

  redone = type_keys(edit app, "U")
  expect redone.has("Building 8 office 0 sq ft 600 0") and redone.has("Redone.")
  expect type_keys(edit app, "U").has("Nothing to redo.")
}

test "Patterns keeps its caption's row on a cell that has nothing to say" {
  (on_hour, on_percent) = (screen_after("p{down}"), screen_after("p{down}{right}"))
  expect on_hour[22] == "" and on_percent[22] == "Offices: percent of the peak at weekday 00:00"
  expect on_hour[..22] == on_percent[..22]
}
