# Basement Rack Layout

A web page that orders the gear in a home server rack, so that heavy things sit low, the cables that you already own reach, and the load is shared between your circuits. It has no server, and keeps your rack in the browser. It's written in Stet, whose pages are experimental, and it has been tried only in Chromium.

    stet run --watch    # serves it at http://127.0.0.1:8080, and needs Node 22.15 or later
    stet prove          # proves the claims
    stet test           # runs the tests, some of them in Chromium
    stet release        # writes the site to site/dist

## Limits

- **There's one post.** Upright strips share it, so two of 8U don't both fit a 12U rack.
- **An edit may cost another device its place or its power,** with a warning. Raising a draw can unplug a smaller device, and growing a device can leave a loose neighbor out.
- **Work is marked all at once.** There's no way to tick off some of the steps, so finish them before you mark the rack as built.
- **A whole row of cables is corrected at once.** There's no way to correct just one of several that are alike.
- **A strip's own cord has no code, label or purchase,** and nor has a UPS's. It's in the list of work only if you change what a built one is plugged into. So remember it when you add, move or remove one, or when the plan cuts or restores its power.
- **Direct neighbors' ports are taken to line up.** Fixed neighbors with their ports on their faceplates, such as a switch and a patch panel, are joined directly, with only the spare for any sideways run.
- **Two tabs that save at the same instant can lose a change.**

## Using it

It opens on a badly stacked sample. Press **Propose a layout** to see what it does, or **Start your own**.

1. List what you have under **Devices**, **Connections**, **Cables** and **Power**. The ⋯ menu switches to feet and pounds, and saves the rack to a file.
2. **Propose a layout**, and look at it from the front, the rear and the side. A dashed cable is one to buy, and a power cord that you own has its circuit's color.
3. Click a device to see where each cable's length goes, or to **bolt it down**. Drag the others or move them with the arrow keys, or propose again around the bolted ones. On a touch screen, tap a device before you drag it.
4. Print **Labels and shopping**, which has the shopping list, a label for each end of each cable, and the order to mount things in.
5. When the rack matches the plan, press **Mark as built** there. From then on the page lists only the work that's left.

## Once it's built

**Mark as built** records the plan's places, cables, codes and labels as installed, in place of any earlier record. The cables on the shopping list become yours, in black. **Forget what's built** drops the record, and both can be undone. The record is saved with the rack, in files too. Without one, cables are matched and numbered afresh after each change.

- **Cables stay.** An installed cable stays on its connection, or between its device and strip, while it's owned and long enough, even if a swap would save a purchase. If you own fewer than are installed, the lowest codes keep theirs, though a correction never takes one from where it is. The rest are matched from spare and freed cables.
- **Codes stay,** even if a cable is replaced. A cord in another strip is new, and so is a connection that's removed and entered again. New ones are numbered after the highest D or P code that was ever marked.
- **Work to do** takes the place of the mounting order, and compares the plan with the record. A device moves if its units or rails differ.
  1. Unplug each built strip or UPS that you've changed to another circuit or UPS. Renaming a circuit or changing its limit isn't such a change.
  2. Unplug, by code, each installed cable that's no longer needed or is replaced, or whose device at either end moves.
  3. Take out, from the top down, each built device that moves, was removed or is left out.
  4. Mount each moved or new device, from the floor up.
  5. Run, by code, each of the plan's cables that isn't then in place.
  6. Plug each strip or UPS from the first step into its new circuit or UPS, unless the plan leaves it without power.
- **Labels** are shown and printed only if they're new, or their words or cable changed. **All labels** shows the rest too.
- **Disturb as little as possible** is offered with a proposal, and starts out ticked. Mounting, power, second cords and UPSes still come first. Next the proposal moves the fewest kilograms of built devices from their marked places, counting each as at least 1 kg, and then takes the fewest installed cords from their strips. Its other aims come last.

## Correcting a cable

If the shop only had a longer blue one, or a length was mistyped, press **Edit** on its row under **Cables**. That corrects the length and color of every cable in the row, but not their kind or number. A field that's left alone keeps its exact value, in either units.

- **They're the same cables.** Those that were installed stay on their connections and cords, with no work and no new labels, unless they're now too short. Every step names them as corrected, even one that unplugs them.
- **Two rows that come out alike become one,** with their numbers added. That's refused if it would make more than 999.
- **Nothing else changes.** You own as many of each kind as before, no device moves, no cord goes to another strip, and no code changes. One Undo takes it back.

## The rules, and what's proved

These are proved of every plan (site/src/rules/plan.stet), whether it was proposed, dragged together or read from a file.

- **No two devices share a rack unit,** unless one is on the front rails and one on the rear, and their depths and your clearance fit in the rack. Nothing is mounted above the top, or is deeper than the rack, and each device is on the rails or the post that you chose for it.
- **Each connection between mounted devices gets exactly one cable, and so does each cord that's plugged in.** There are no others. A connection runs between the panels that have its devices' ports, and a cord from its device's back to its strip's outlets.
- **Each cable that you own is used at most once, and is of the right kind.** None is bought while a spare one would do.
- **Each cable, owned or to buy, is long enough for its routed path,** with either device pulled out as far as its rails travel. Run down the shorter side, it reaches any outlet of an upright strip, and a port anywhere from left to right on a panel. This takes each port to be halfway up its device, and direct neighbors' ports to line up. If yours aren't, only the spare makes up for it.
- **The draws that you entered never put a circuit, a UPS or a strip over its limit,** even if devices with two cords lose one. A circuit's load includes the own draw of each UPS that's plugged into it, and a UPS's includes what's on the strips behind it. No strip or UPS is given more plugs than it has outlets.
- **Whatever has power has an unbroken chain to a circuit.** Each cord is in a mounted strip or UPS that's on a circuit, or in a mounted strip on a mounted UPS that is.
- **The labels' list matches the plan.** Each cable has one entry, with a code of its own, its two ends, and the cable of yours that it was given.
- **The shopping list has each cable to buy exactly once,** on the line for its kind and length, and has nothing else.
- **Two devices are called hot neighbors** just when both run hot and one is directly over the other.

A device that can't be mounted or powered within these rules is left out or left unplugged. That the page says so, and does it only when it must, is only tested.

These are proved of edits. Undo, Redo, opening a file and starting afresh aren't edits: they replace the whole rack, with its bolts and codes.

- **An edit saves the device, connection, cables, circuit or rack sizes that you entered, and loses none of the others.** A device that's removed takes its connections with it. Only marking, forgetting and correcting change the record of what's built. The result always passes the checks that a saved rack gets when it's opened.
- **A bolted device stays bolted, and in its spot,** until you unbolt or remove it. That holds when a move or a proposal is saved, and even if a file has it bolted where it doesn't fit. Whether a bolted device that was in the rack still fits is checked on every edit, which is refused if it doesn't.
- **A move or a search takes no device out of the rack,** and moves none that's bolted.

These are proved of what's built. They don't tell apart two cables of the same kind, length and color. So if you take an installed cable off the list, another like it may be counted as installed there, with no step to run it.

- **Marking records the plan's places, cables and codes,** and adds to your cables just those that were to buy.
- **An installed cable stays on its connection or cord,** unless it's too short or you own too few like it. If you own too few, the lowest codes keep theirs, though a correction can put a code last in line. Which codes it puts last is only tested.
- **A connection or cord keeps its code while it's in the record, and no other gets that code.** Until you forget what's built, a new one's number is above any that was ever marked. If you mark again while a device is left out, its cables leave the record, and get new codes when it's back.
- **The work lists just the places and cables that differ from the record.** A device is taken out or mounted just if its units or rails differ. A cable is left plugged in just if the plan has it there and neither end moves, and the plan's others are run. No device is taken out with a listed cable still in it.
- **The work unplugs a built strip or UPS just if you've changed what it's plugged into,** and then plugs it in just if the plan gives it power. So there's always a step if the plan has one on another circuit than it was marked on, even through a UPS. The steps' words and their order are only tested.
- **A built device that was left out gets its marked place back** if it still fits there and is as tall as it was, unless that's taken by a device that was already in the rack, or by one that's back in its own marked place. That's proved of the step that finds room for devices after an edit, or as a file opens. A proposal may put it anywhere.
- **A correction never changes how many cables of each kind you own.** The row's cables get the length and color that you entered, and no others on the list change. No saved place, strip or code changes.
- **A correction reaches the record too.** The row's cables that the plan leaves in place are corrected there, and cables unlike the row's are left alone. The first half is only tested if a hand-written file has two rows alike.

## What's only tested

The proofs cover site/src/rules, and stop at the values that it gives to the page. An audit that shares no arithmetic with the code checks units, cables, circuits and strips again, after random changes to the sample, to small, crowded racks, and to racks with strips behind UPSes.

- That fair edits are accepted, including a cord's move, that a loose device is mounted if there's a free spot, and that a cord is plugged in if a strip could take it.
- That a cord which needs a strip takes no other's outlet or watts if there's room for it, that a freed cord goes on another circuit from its pair if it can, and that cords go back to their marked strips. The audit judges each of many random edits to racks that are short of both.
- That UPSes, and then the strips behind them, are plugged in whenever they can be, in the order that they were entered, and that a UPS can't be removed or changed while a strip names it.
- That bolting, moving a device or a cord, and switching units do what you asked.
- That a click never moves a device, that a drag goes as far as the pointer does, and that the drawing keeps still under both. That's tried at seven widths from 320 to 1920 px, at the top and the bottom of the page.
- That the forms never pass off a new device or connection as one that's in the record. Nor do they pass off a new circuit or UPS as one that a strip was marked on. The id that they're offered is proved to be unused.
- That a saved move or proposal comes back with its loose devices and cords as they were, and that an edit made during a search keeps the bolts.
- That marking leaves no work and nothing to buy, that the steps are in order, and that none needs a place or a cable that's still taken. A model of the basement does the work a step at a time, after random changes and markings, and another follows the strips' own cords. Which labels are shown, and the count of installed cables, are tested by examples.
- That the plan after a correction has the same places, strips and codes, marked or not, and leaves each installed cable where it was if it still reaches. Correcting a cable that the plan had freed, making two rows one, and which corrections are refused are only tested too.
- That the matching leaves the fewest cables to buy for a layout, apart from the installed ones. Small cases are compared with trying every matching.
- That proposals are good. The search is random, and isn't sure to find the best layout, or even one that fits everything when there is one. Another press may do better. That goes for disturbing as little as possible too, which in small racks is compared with trying every layout.
- The forms, the conversion of units, saving and reading back, two tabs at once, and what the page shows, including the figures, the warnings, the drawings, and the words on the labels and the shopping list. How it looks on real paper, and that the rack outlasts a killed browser, were only tried by hand.
- That no screen of the sample has a control or a table's cell out of sight to the side, at six widths from 390 to 1920 px. Forms, menus, notices and a device's details are measured at three widths.

## What was decided where the brief is silent

- **A cable's path** crosses 45 cm, and runs up or down between the middles of its devices' heights, and forward or back. Half the length of an upright strip is added, and one between two upright strips doesn't cross. Each end that slides adds its rail travel, or its depth if that's left empty. Every cable also gets some spare, which is 15 cm unless you change it.
- **A label** gives each end's units and the side of the rack that its socket faces, or else the post. The mounting order gives the rails that a device is on.
- **Cables match by kind and length alone.** The page doesn't know about plug shapes, speeds or how many ports a device has. Cables that leave the rack, such as a strip's own cord, aren't planned. Lengths are kept to the nearest millimeter.
- **A UPS** is plugged straight into a circuit. Its own draw counts there before any device does, even if it's idle, but not against its rating. Left empty, that's its heat, which starts at 45 W for a new UPS. One that was saved with no heat draws nothing until you give it either. Mounted UPSes are taken in the order that they were entered, and one that its circuit can't carry is left unplugged, though a smaller one after it may still be plugged in.
- **A strip** is plugged into a circuit or a UPS, and there are no other chains. Mounted strips take a UPS's outlets before any device does, in the order that they were entered, and their devices count as being on a UPS. A strip whose UPS is left out, unplugged or out of outlets feeds nothing. A UPS can't be removed, or made anything else, while a strip names it. An upright strip stands on the rear post and takes no rack unit.
- **A device with two cords** counts in full, and once, on each strip, UPS and circuit that it reaches.
- **A proposal** cares most that everything is mounted and powered, and then about second cords and the devices that asked for a UPS. After that it trades cables to buy against low weight, an even load, and gaps between devices of 150 W of heat or more. One cable is worth lifting 100 kg by one unit, and site/src/rules/score.stet has the other prices. It may move any cord to another strip, even a bolted device's, but never changes what a strip is plugged into.
- **When it's to disturb as little as possible,** having a device's two cords on different circuits counts with the second cords, and so comes before what's built. A device counts at the weight that's entered now. The box is ticked again when the page is reloaded.
- **Installed cables go by kind, length and color,** so one that you take off the list and enter again is still installed. If you own too few, only the connections that could still use one compete for them. **Installed**, under Cables, counts what the record has, up to the number that you own, so a cable that the plan has freed is both installed and spare until you mark again.
- **A cable that you took off the list isn't corrected** with the row that it was in, and is unplugged under its old length and color. If the record has more like a row than you own, the row's are those that the plan leaves in place, and then the lowest codes. If a correction makes other cables like one that you took off, that one goes last in line, whatever its code. It then counts as installed only if one is left over, as when you enter it again.
- **A correction stops a search,** and saves none of its moves. Other edits are made on the layout that the search was showing.
- **A device's two cords go by their strips,** so swapping them is no work. If both are in one strip and one leaves, the lower code stays.
- **Strips' own cords** are listed in the order that the strips were entered. One that's changed and then left out is unplugged, and one that's changed and then removed is only taken out. A device that becomes a strip, or stops being one, counts as a strip that's added or removed. The record has no circuits' names, so a step can't name one that has been removed.
- **Changing a built device's depth, weight or ports** is taken as a correction, and is no work unless a cable or a place has to change.
- **A built device that was left out, or a cord that was unplugged,** goes back to its marked place or strip if that's free when it can next be mounted or powered. Those that can go back do so first, and the rest take what's left, as does a device whose height has changed. One that an edit only pushed elsewhere stays there, and is work, until you undo, move it back or propose.
- **Marking is refused** if it would make more than 999 of one cable.
- **A press is a click** until the pointer has gone more than 4 px up, down or sideways in the window. After that it's a drag, and scrolling the page carries the device along too.
- **An edit that would move a bolted device is refused,** and so are two devices with one name. A name that's typed is saved with single spaces.
- **A cord that has a strip keeps it,** even if an edit pushes its device or its strip elsewhere. If one of a device's two loses its strip, the other counts as its first. So add a strip's replacement before you remove it, or its cords will have found other strips.
- **Cords that need a strip** go back to their marked ones if they can, unless one is a second cord and a first needs that room. The rest take the room that's left, first cords before second ones, and those that draw the most first. A freed cord goes on a different circuit from its pair if it can, even if both were marked on one. Only a first cord that finds no room comes before other devices' second cords. That may leave a device without power where a proposal, which can move any cord, would find it some.
- **A cord can be moved to any strip that can take it as things are.** If that leaves room for a device that had no power, it comes before any second cord.
- **A form can't be saved once another tab has changed its record,** and says so.
- **Starting afresh keeps your units.** A file brings its own, and its loose devices are mounted as it opens, wherever there's room.
- **A saved rack that can't be read** is offered as a file until the next change replaces it.
- **A file may have a device bolted where it doesn't fit,** such as on top of another bolted one. It's left out of the plan with a warning, and keeps its bolts until you press **Unbolt** under Devices. The rest of the rack can be edited meanwhile, and it's mounted if an edit makes it fit.
- **Undo** goes back 200 steps, and lasts until the page is reloaded or another tab saves.

## The code

In site/src, rules/ has the types and plain functions, with no vars or views. drawing/ draws the rack, and screens/ has the tabs and forms. store.stet, handling.stet and proposing.stet hold the state.

It uses Stet's look, data tables, undo, icons, file button, dialogs, tabs, menus, toasts, tooltips and shortcuts. These parts were left:

- extra/sortable orders a list, but a rack has gaps, rows of several units, two faces and rows that can't move.
- extra/zoomable pans by dragging and by the arrow keys, which here move devices.
- extra/data_table isn't used for Work to do, which is a numbered list of sentences with nothing to sort.
- extra/panes would add a divider, but the drawings scale to fit, and the side panel splits around them on a phone.
- widgets/combobox is for long lists, and a plain select holds a rack's devices.
