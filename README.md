# Basement Rack Layout

This web page plans a home server rack. You list your gear, your cables and your circuits. It proposes an order in which heavy things sit low, the cables that you already own reach, and the load is shared between the circuits. You end up with a label for each end of each cable, and a shopping list for the cables that you lack.

It has no server, and keeps your rack in the browser. It's written in Stet, whose pages are experimental, and it has been tried only in Chromium.

After the example and a few words to know come [the rules](#the-rules), [the limits](#limits), [what's proved](#whats-proved), [what's only tested](#whats-only-tested) and [the code](#the-code).

## Try it

You need Stet, and Node 22.15 or later. Run this in the project's folder, and open http://127.0.0.1:8080.

    stet run --watch

1. The page opens on a badly stacked sample. It has 7 cables to buy and two warnings, and its weight is centered 9.3U up. A U is one rack unit of height, and U1 is the lowest. If you see a rack of your own, choose **Load the sample rack** from the ⋯ menu.
2. Press **Propose a layout**, and wait a few seconds. The heavy gear sinks, and the page says "Here's a new layout, with 1 cable to buy." The UPS and the patch panel stay where they were, because they're bolted down.
3. Open **Labels and shopping**. The shopping list has one line:

       1 × 3 m Ethernet cable for D9

   Below it are 19 pairs of labels, and then the order to mount things in. This is the first label:

       D1 UPS
       U1–2, plug at rear
       to NAS, U5–8, plug at rear

4. Press **Print it all**.

The search is random, so some figures vary after step 2. Those are the places of the other devices, such as the NAS's U5–8, the strips that the cords go to, and the load on each circuit. A warning that two hot devices touch may be left. In 200 tries the weight ended up from 6.1U to 6.9U up, and the list always had just that cable, though four times it was for D10.

## Plan your own rack

1. Press **Start your own**, and list what you have under **Devices**, **Connections**, **Cables** and **Power**. The ⋯ menu switches to feet and pounds, and saves the rack to a file.
2. Press **Propose a layout**, and look at it from the front, the rear and the side. A dashed cable is one to buy, and a power cord that you own has its circuit's color.
3. Click a device to see where each cable's length goes, or to bolt it down if you won't lift it again. Drag the others or move them with the arrow keys, or propose again around the bolted ones. On a touch screen, tap a device before you drag it.
4. Print **Labels and shopping**, and build the rack.
5. When the rack matches the plan, press **Mark as built** there. From then on, the page lists only the work that your later changes call for.

## Words used here

- The **plan** is what the page shows: a place for each device, a strip for each cord, and a cable for each connection and cord.
- A **bolted** device is one that you've told the page not to move. Any other is **loose**.
- A device is **left out** if it's on your list but has no place in the plan.
- Most devices go on the front or rear **rails**. The **post** is an upright at the rear, beside the rails, where an upright power strip stands.
- A **connection** is a data cable between two devices, and a **cord** is a device's power cable. A **strip** is a power strip or PDU that cords are plugged into. A cord can also go in a **UPS**, which is a battery backup.
- A **code** is what a cable's labels call it, such as D3 for a connection or P1 for a cord.
- The **record** is the plan as you last marked it. Its devices are **built**, its cables are **installed**, and its places and strips are the **marked** ones. An installed cable is **freed** if the plan no longer uses it there.
- An **edit** is a change that you make to the rack, including a move, a proposal or marking. A **correction** changes the length or color of cables that you own. Undo, Redo, opening a file and starting afresh are neither, since they replace the whole rack, with its bolts and codes.

## The rules

The page never breaks the rules on space, cable length and load that are under [What's proved](#whats-proved). A device that can't be mounted or powered within them is left out or left unplugged, with a warning. The rules below say how it chooses, and settle what SPEC.md leaves open.

### Where a device goes

- **A loose device is mounted if there's a free spot.** One that an edit pushes from its place takes the nearest free one. It stays there until you undo, move it back or propose, and if it's built, that's work to do.
- **A built device that was left out goes back to its marked place,** if that's free when it can next be mounted. Those that can go back do so first. The rest take what's left, as does a device whose height has changed. A proposal may put it anywhere.
- **An edit that would move a bolted device is refused.**
- **A file may have a device bolted where it doesn't fit,** such as on top of another bolted one. It's left out with a warning, and keeps its bolts until you press **Unbolt** under Devices. You can edit the rest of the rack meanwhile, and it's mounted if an edit makes it fit.
- **Only a strip can stand on the post,** where it takes no rack unit.
- **A press on a device is a click** until the pointer has gone more than 4 px up, down or sideways in the window. After that it's a drag, and scrolling the page carries the device along too.

### Cables and labels

- **A cable's path** crosses 45 cm, runs up or down between the middles of its two devices, and runs forward or back. Half the length of an upright strip is added. Each end that slides out adds its rail travel, or its depth if you left that empty. Every cable also gets some spare, which is 15 cm unless you change it.
- **Two paths don't cross the rack.** One is between two upright strips. The other is between direct neighbors, which are two devices that don't slide, one right on the other, with their ports on their faceplates. A switch and a patch panel are often like that.
- **Cables match by kind and length alone,** so as to leave the fewest to buy. Lengths are kept to the nearest millimeter. Until there's a record, cables are matched and numbered afresh after each change.
- **A label** gives each end's units, and either the side of the rack that its socket faces or the post. The mounting order gives the rails that a device is on.

### Power

- **A UPS is plugged straight into a circuit.** Mounted UPSes are taken in the order that they were entered. One that its circuit can't carry is left unplugged, though a smaller one after it may still be plugged in.
- **A UPS's own draw** counts on its circuit before any device does, even if it's idle, but doesn't count against its rating. If you leave that empty, it's the UPS's heat, which starts at 45 W for a new one.
- **A strip is plugged into a circuit or a UPS,** and there are no other chains. Mounted strips take a UPS's outlets before any device does, in the order that they were entered, and their devices count as being on a UPS. A strip feeds nothing if its UPS is left out, unplugged or out of outlets. A UPS can't be removed, or made anything else, while a strip names it.
- **A device with two cords** counts in full, and once, on each strip, UPS and circuit that it reaches.

### Which strip a cord gets

A device's first cord is whichever gets power first. So if one of its two loses its strip, that one is freed, and the other counts as its first. Strips are given out in this order, and in each step the devices that draw the most go first.

1. **A cord that has a strip keeps it,** even if an edit pushes its device or its strip elsewhere.
2. **A cord that needs a strip goes back to its marked one,** if that has room when it can next be powered. A second cord doesn't if a first cord needs that room. Nor does a cord that was just freed, if its marked strip is on its pair's circuit.
3. **The other first cords take the room that's left.**
4. **If a first cord finds no room, other devices' second cords give way to it.** They do so only if that gets a device power, and those that still fit keep their strips.
5. **The other second cords take the room that's left.** Each tries its marked strip as in step 2, then a different circuit from its pair, and then any strip. So a freed cord goes on a different circuit if it can, even if both were marked on one.

You can move a cord to any strip that can take it as things are. If that leaves room for a device that had no power, that device comes before any second cord.

### Proposals

- **A proposal** cares most that everything is mounted and powered, and then about second cords and the devices that asked for a UPS. After that it trades cables to buy against low weight, an even load, and gaps between hot devices, which are those of 150 W of heat or more. One cable is worth lifting 100 kg by one unit, and site/src/rules/score.stet has the other prices.
- **It may move any cord to another strip,** even a bolted device's, but it never changes what a strip is plugged into.
- **Disturb as little as possible** is offered once there's a record. It starts out ticked, and is ticked again when the page is reloaded. Mounting, power, UPSes and second cords still come first, and that includes having a device's two cords on different circuits. Next the proposal moves the fewest kilograms of built devices from their marked places, counting each at the weight that's entered now and as at least 1 kg. Then it takes the fewest installed cords from their strips. Its other aims come last.
- **An edit during a search** is made on the layout that the search was showing.

### Once it's built

**Mark as built** records the plan's places, cables, codes and labels, in place of any earlier record. The cables on the shopping list become yours, in black, and marking is refused if that would make more than 999 of one cable. **Forget what's built** drops the record. Both can be undone, and the record is saved with the rack, in files too.

- **An installed cable stays** on its connection, or between its device and strip, while it's owned and long enough. That's so even if a swap would save a purchase. The other connections and cords are matched from spare cables, and from those that the plan has freed.
- **Installed cables go by kind, length and color,** so one that you take off the list and enter again is still installed. If you own too few, only the connections that could still use one compete for them, and the lowest codes keep theirs. [A correction](#correcting-a-cable) can put a code last in line.
- **Installed,** under Cables, counts what the record has, up to the number that you own. So a cable that the plan has freed is both installed and spare until you mark again.
- **Codes stay,** even if a cable is replaced. A cord in another strip is new, and so is a connection that's removed and entered again. New ones are numbered after the highest D or P code that was ever marked. If you mark again while a device is left out, its cables leave the record, and get new codes when it's back.
- **A device's two cords go by their strips,** so swapping them is no work. If both are in one strip and one leaves, the lower code stays.
- **Labels** are shown and printed only if they're new, or if their words or their cable changed. **All labels** shows the rest too.

**Work to do** then takes the place of the mounting order, and compares the plan with the record. A device moves if its units or rails differ. Changing its depth, weight or ports is no work, unless a cable or a place has to change. The steps come in this order.

1. Unplug each built strip or UPS that you've changed to another circuit or UPS. Renaming a circuit or changing its limit isn't such a change.
2. Unplug, by code, each installed cable that's no longer needed or is replaced, or whose device at either end moves.
3. Take out, from the top down, each built device that moves, was removed or is left out.
4. Mount each moved or new device, from the floor up.
5. Run, by code, each of the plan's cables that isn't then in place.
6. Plug each strip or UPS from the first step into its new circuit or UPS, unless the plan leaves it without power.

In the first and last steps, strips come in the order that they were entered. One that's changed and then left out is unplugged, and one that's changed and then removed is only taken out. A device that becomes a strip, or stops being one, counts as a strip that's added or removed. The record has no circuits' names, so a step can't name a circuit that has been removed.

### Correcting a cable

If the shop only had a longer blue one, or a length was mistyped, press **Edit** on its row under **Cables**. That corrects the length and color of every cable in the row, but not their kind or number. A field that you leave alone keeps its exact value, in either units.

- **They're the same cables.** Those that were installed stay where they are, with no work and no new labels, unless they're now too short. Every step names them as corrected, even one that unplugs them.
- **Two rows that come out alike become one,** with their numbers added. That's refused if it would make more than 999.
- **A cable that you took off the list isn't corrected** with the row that it was in, and is unplugged under its old length and color. If the record has more like a row than you own, the row's are those that the plan leaves in place, and then the lowest codes.
- **A correction never takes a cable from where it is.** If it makes other cables like one that you took off the list, that one goes last in line, whatever its code. It then counts as installed only if one is left over, as when you enter it again.
- **Nothing else changes.** You own as many of each kind as before, no device moves, no cord goes to another strip, and no code changes. A correction stops a search, and saves none of its moves. One Undo takes it back.

### Names, saving and Undo

- **Two devices can't have one name.** A name that's typed is saved with single spaces.
- **A form can't be saved once another tab has changed what it's about,** and it says so.
- **Starting afresh keeps your units.** A file brings its own, and its loose devices are mounted as it opens, wherever there's room.
- **A saved rack that can't be read** is offered as a file until the next change replaces it.
- **Undo** goes back 200 steps, and lasts until the page is reloaded or another tab saves.

## Limits

These are things that the page doesn't know about your gear.

- **Ports may be farther apart than the path allows.** Each port is taken to be halfway up its device, and direct neighbors' ports to line up. If yours aren't, only the spare makes up for it. So neighbors may get a 0.25 m cable that can't cross their panels, and ports at the far edges of two 4U devices can be 18 cm farther apart than it reckons.
- **It doesn't know about plug shapes, speeds or how many ports a device has.**
- **Cables that leave the rack aren't planned.** So a strip's or a UPS's own cord has no code, label or purchase, and is in the work only if you change what a built one is plugged into. Remember it when you add, move or remove one, or when the plan cuts or restores its power.
- **A UPS that was saved with no heat draws nothing** until you give it a heat or an own draw. That happens, with no warning, if you tick "It's a UPS" on a strip that's already saved.
- **There's one post.** Upright strips share it, so two of 8U don't both fit a 12U rack.

These can give a worse plan, or needless work.

- **An edit may cost other devices their places or their power,** with a warning. Raising a draw can unplug several smaller devices, and growing a device can leave a loose neighbor out. Typing the old size back doesn't bring back a device that was only pushed aside, so use Undo.
- **An edit leaves cords in their strips,** and so may leave a device without power where a proposal, which can move any cord, would find it some. Add a strip's replacement before you remove it, or its cords will have found other strips.
- **A proposal isn't sure to find the best layout,** or even one that fits everything when there is one. Another press may do better, though the page doesn't say so, and a very full rack can need ten or more.
- **A proposal for a large rack is slow.** For 48 devices it takes about 10 seconds. For 120 it takes from 40 seconds to a few minutes, the longer the more connections there are. You can stop it and keep the best so far.

These are about the record.

- **Work is marked all at once.** There's no way to tick off some of the steps, so finish them before you mark the rack as built.
- **Cables that are alike aren't told apart.** If you take a broken one off the list, another like it may be counted as installed in its place, with no step to swap them. Correcting another cable to be like it can drop those steps too.
- **A whole row of cables is corrected at once.** That includes a purchase that has joined a row of your own, so correcting it changes yours too.

These are about the page itself.

- **Two rows can read alike in feet.** Cables of 1,000 mm and 1,006 mm are both shown as 3.3 ft.
- **Long names are cut short in the drawing,** so two can read alike, as "Proxmox cluster …" does.
- **In a narrow window, a device's details can cover the last warnings** until you close them.
- **Two tabs that save at the same instant can lose a change.**

## What's proved

Stet's compiler proves these for every input. The proofs cover site/src/rules, and stop at the values that it gives to the page.

These hold of every plan, whether it was proposed, dragged together or read from a file.

- **No two devices share a rack unit,** unless one is on the front rails and one on the rear, and their depths and your clearance fit in the rack. Nothing is mounted above the top or is deeper than the rack, and each device is on the rails or the post that you chose for it.
- **Each connection between mounted devices gets exactly one cable, and so does each cord that's plugged in.** There are no others. A connection runs between the panels that have its devices' ports, and a cord from its device's back to its strip's outlets.
- **Each cable that you own is used at most once, and is of the right kind.** None is bought while a spare one would do.
- **Each cable, owned or to buy, is long enough for its path,** with either device pulled out as far as its rails travel. Run down the shorter side, it reaches any outlet of an upright strip, and a port anywhere from left to right on a panel. This takes ports to be halfway up their devices, and direct neighbors' ports to line up.
- **The draws that you entered never put a circuit, a UPS or a strip over its limit,** even if devices with two cords lose one. A circuit's load includes the own draw of each UPS that's plugged into it, and a UPS's includes what's on the strips behind it. No strip or UPS is given more plugs than it has outlets.
- **Whatever has power has an unbroken chain to a circuit.** Each cord is in a mounted strip or UPS that's on a circuit, or in a mounted strip on a mounted UPS that is.
- **The labels' list matches the plan.** Each cable has one entry, with a code of its own, its two ends, and the cable of yours that it was given.
- **The shopping list has each cable to buy exactly once,** on the line for its kind and length, and has nothing else.
- **Two devices are called hot neighbors** just when both run hot and one is directly over the other.

These hold of edits and corrections.

- **An edit saves the device, connection, cables, circuit or rack sizes that you entered, and loses none of the others.** A device that's removed takes its connections with it. Only marking, forgetting and correcting change the record. The result always passes the checks that a saved rack gets when it's opened.
- **A bolted device stays bolted, and in its spot,** until you unbolt or remove it. That holds when a move or a proposal is saved, and even if a file has it bolted where it doesn't fit. Whether a bolted device that was in the rack still fits is checked on every edit, which is refused if it doesn't.
- **A move or a search takes no device out of the rack,** and moves none that's bolted.
- **A correction gives the row's cables the length and color that you entered,** and never changes how many of each kind you own. It changes no others on the list, and no saved place, strip or code. In the record, it corrects the row's cables that the plan leaves in place, and leaves alone those that are unlike the row's. If a hand-written file has two rows alike, it's only tested that the record's cables are corrected.

These hold of what's built. They don't tell apart two cables of the same kind, length and color.

- **Marking records the plan's places, cables and codes,** and adds to your cables just those that were to buy.
- **An installed cable stays on its connection or cord,** unless it's too short or you own too few like it. Then the lowest codes keep theirs, apart from any that a correction has put last in line.
- **A connection or cord keeps its code while it's in the record, and no other gets that code.** Until you forget what's built, a new one's number is above any that was ever marked.
- **The work lists just the places and cables that differ from the record.** A device is taken out or mounted just if its units or rails differ. A cable is left plugged in just if the plan has it there and neither end moves, and the plan's others are run. No device is taken out with a listed cable still in it.
- **The work unplugs a built strip or UPS just if you've changed what it's plugged into,** and then plugs it in just if the plan gives it power. So there's always a step if the plan has one on another circuit than it was marked on, even through a UPS.
- **A left-out device gets its marked place back** if it still fits there and is as tall as it was, unless a device is in the way that was already in the rack, or that's back in its own marked place. That's proved of the step that finds room for devices after an edit, or as a file opens.

## What's only tested

The proofs would allow a page that refused every edit and plugged nothing in, so tests cover the rest. An audit that shares no arithmetic with the code also checks units, cables, circuits and strips again. It runs after random changes to the sample, to small, crowded racks, and to racks with strips behind UPSes.

- **Edits.** Fair ones are accepted, including a cord's move, and bolting, moving and switching units do what you asked. A device is left out or unplugged only when it must be, and the page says so. A saved move or proposal comes back with its loose devices and cords as they were, and an edit during a search keeps the bolts.
- **Power.** The order in which UPSes and their strips are plugged in is tested, and so is the refusal to remove or change a UPS that a strip names. For which strip a cord gets, the audit judges many random edits to racks that are short of outlets and watts.
- **The fewest cables to buy,** apart from the installed ones. Small cases are compared with trying every matching.
- **How good a proposal is.** In small racks, disturbing as little as possible is compared with trying every layout.
- **The work.** Marking leaves no work and nothing to buy, the steps are worded rightly and in order, and none needs a place or a cable that's still taken. A model of the basement does the work a step at a time after random changes and markings, and another follows the strips' own cords. Which labels are shown, and the count of installed cables, are tested by examples.
- **Corrections.** The plan that's worked out after one has the same places, strips and codes, marked or not, and leaves each installed cable where it was if it still reaches. Tests also cover correcting a freed cable, making two rows one, which codes go last in line, and which corrections are refused.
- **New things aren't taken for old ones.** The forms never pass off a new device, connection, circuit or UPS as one that the record names. The id that they're offered is proved to be unused.
- **Clicks and drags.** A click never moves a device, a drag goes as far as the pointer does, and the drawing keeps still under both. That's tried at seven widths from 320 to 1920 px, at the top and the bottom of the page.
- **The page.** Tests cover the forms, the conversion of units, saving and reading back, Undo, two tabs at once, and the example above. They read back the figures, the warnings, the drawings, the labels and the shopping list. No screen of the sample has a control or a table's cell out of sight to the side, at six widths from 390 to 1920 px. Forms, menus, notices and a device's details are measured at three widths.

How it looks on real paper, and that the rack outlasts a killed browser, were only tried by hand.

## The code

    stet prove      # proves the claims
    stet test       # runs the tests, some of them in Chromium
    stet release    # writes the site to site/dist

In site/src, rules/ has the types and plain functions, with no vars or views. drawing/ draws the rack, and screens/ has the tabs and forms. store.stet, handling.stet and proposing.stet hold the state. In rules/, start with these files.

| File | What it does |
|-|-|
| project.stet, built.stet | They hold all that's saved. |
| changes.stet, correcting.stet | They make edits and corrections, and promises.stet says what those guarantee. |
| settling.stet | It finds room for the devices that have none. |
| plan.stet | It turns a project into a plan, with strips from plugging.stet and cables from wiring.stet. |
| search.stet, score.stet | They make proposals. |
| paperwork.stet, work.stet | They list the labels, the purchases and the work. |

A module's tests are beside it, in a file of the same name, and a file with `_random_` in its name checks that module after random edits. chains.tests and odd_racks.tests try generated racks. The tests share fixtures.tests to build racks, outcomes.tests to read them, and browsing.tests to drive the page. The spec functions, loads.stet, audit.tests and the tests' models repeat some of the code's arithmetic on purpose, so don't merge them with it.

The page uses Stet's look, data tables, undo, icons, file button, dialogs, tabs, menus, toasts, tooltips and shortcuts. These parts were left:

- extra/sortable orders a list, but a rack has gaps, rows of several units, two faces and rows that can't move.
- extra/zoomable pans by dragging and by the arrow keys, which here move devices.
- extra/data_table isn't used for Work to do, which is a numbered list of sentences with nothing to sort.
- extra/panes would add a divider, but the drawings scale to fit, and the side panel splits around them on a phone.
- widgets/combobox is for long lists, and a plain select holds a rack's devices.
