import test_tabs { BrowserTab, css, open_tab }
import ../browsing { cells, choose, go_to, open_with }
import ../rules/fixtures { at, circuit, drawing, placed, small, strip }
import ../rules/gear { Bundle, Device, Face, Link, Panel }
import ../rules/project { Project }

with test_tabs

test "the shopping list names the labels that each purchase is for, and can be copied" {
  tab = open_with(small())
  go_to(tab, "Labels and shopping")
  expect tab.texts(css(".purchases li"))
    == ["1 × 3 m Ethernet cable for D1", "1 × 1.5 m power cord for P3"]
  tab.click("Copy the list")
  expect tab.copied() == "1 × 3 m Ethernet cable\n1 × 1.5 m power cord"
}

test "each end of each cable has a label, and devices are mounted from the floor up" {
  tab = open_with(small())
  go_to(tab, "Labels and shopping")
  expect tab.texts(css(".flag strong")).join(", ")
    == "D1 Server, D1 Switch, P1 Server, P1 Strip A, P2 Server, P2 Strip B, P3 Switch, P3 Strip B"
  expect tab.texts(css(".here"))[..2] == ["U3–4, plug at rear", "U8, plug at front"]
  expect tab.texts(css(".there"))[..2]
    == ["to Switch, U8, plug at front", "to Server, U3–4, plug at rear"]
  expect cells(tab, "Devices to mount")
    == "U1 rear | Strip A | 1 kg | U3–4 front | Server | Fit its rails first | 20 kg | "
      + "U8 front | Switch | 3 kg | U8 rear | Strip B | 1 kg"
}

test "an empty shopping list doesn't hide a device that has no power" {
  tab = open_with(Project { ..small(), devices: small().devices[..1], links: [] })
  go_to(tab, "Labels and shopping")
  expect tab.is_disabled("Copy the list") and tab.is_visible("There are no cables to label yet.")
  expect tab.has_text(css(".alert.warning"), "Server has no power.")
}

fn beside_the_post() -> Project {
  upright = Device { ..strip(1, 1), height: 8, depth: 50, mounting: :post }
  server = Device { ..drawing(2, 300), height: 2, depth: 700 }
  Project {
    ..placed([at(upright, 1, face: :post), at(server, 4)], circuits: [circuit(1, 1000)]),
    cables: [Bundle { id: 1, kind: :power, length: 700 }],
  }
}

test "a cord to an upright strip crosses the whole rack" {
  tab = open_with(beside_the_post())
  go_to(tab, "Labels and shopping")
  expect tab.texts(css(".purchases strong")) == ["1 × 1 m power cord"]
  expect tab.texts(css("hgroup p")).any(it => it.contains("down whichever side is shorter"))

  go_to(tab, "Layout")
  choose(tab, 2)
  expect tab.texts(css(".cable-row small"))
    == ["Needs 0.88 m: 45 cm across, 17.8 cm along the strip, 10 cm front to back, 15 cm spare"]
}

// The places that the labels give for one device's ends of its data cables or its cords, on its own
// labels and then on those of the other ends.
fn labeled(tab: BrowserTab, device: Str, letter: Str) -> List<Text> {
  go_to(tab, "Labels and shopping")
  (names, here, there) =
    (tab.texts(css(".flag strong")), tab.texts(css(".here")), tab.texts(css(".there")))
  var own = List<Text>(), others = List<Text>()
  for i, name in names {
    if not name.starts_with(letter) { continue }
    if name.ends_with(" {device}") { own.push(here[i]) }
    if there[i].strip_prefix("to {device}, ") is some(place) { others.push(place) }
  }

  own + others
}

test "a label gives the side of the rack that its socket faces" {
  tab = open_tab("/")
  expect labeled(tab, "VM host", "P") == List.filled(4, "U9–10, plug at rear")
  expect labeled(tab, "Router", "D") == List.filled(4, "U4, plug at front")
  expect labeled(tab, "Router", "P") == List.filled(2, "U4, plug at rear")
  expect cells(tab, "Devices to mount").contains("U9–10 front | VM host")

  go_to(tab, "Layout")
  choose(tab, 1)
  tab.click("To rear")
  expect labeled(tab, "Router", "D") == List.filled(4, "U4, plug at rear")
  expect labeled(tab, "Router", "P") == List.filled(2, "U4, plug at front")
}

test "an upright strip's end is labeled with the post" {
  tab = open_with(beside_the_post())
  expect labeled(tab, "Box 1", "P") == List.filled(2, "U1–8 post")
  expect labeled(tab, "Box 2", "P") == List.filled(2, "U4–5, plug at rear")
}

test "however a device is mounted, each label names the side that's nearer to its socket" {
  (face, ports) = (each(Face.front, Face.rear), each(Panel.faceplate, Panel.back))
  (load, pdu) = (Device { ..drawing(1, 50), ports }, Device { ..strip(2, 1), ports })
  tab = open_with(Project {
    ..placed([at(load, 1, face: face), at(pdu, 5, face: face)], circuits: [circuit(1, 1000)]),
    links: [Link { id: 1, from: 1, to: 2, kind: :usb }],
  })

  // Each is 60 cm deep in a rack of 80, and these are its panels' distances from the front rails.
  (faceplate, back) = if face == :front { (0, 60) } else { (80, 20) }
  outlets = if ports == :back { back } else { faceplate }
  for (id, letter, unit, setback) in [
    (1, "D", 1, outlets),
    (2, "D", 5, outlets),
    (1, "P", 1, back),
    (2, "P", 5, outlets),
  ] {
    side = if setback < 40 { "front" } else { "rear" }
    expect labeled(tab, "Box {id}", letter) == List.filled(2, "U{unit}, plug at {side}")
  }
}
