# Basement Rack Layout

A web page that orders the gear in a home server rack, so that heavy things sit low, the cables that you already own reach, and the load is shared between your circuits. It has no server, and keeps your rack in the browser. It's written in Stet, whose pages are experimental, and it has been tried only in Chromium.

    stet run --watch    # serves it at http://127.0.0.1:8080, and needs Node 22.15 or later
    stet prove          # proves the claims
    stet test           # runs the tests, some of them in Chromium
    stet release        # writes the site to site/dist

## Open questions for the owner

The brief is silent on these. The first four can leave a real circuit overloaded, or a real cable short, with every proof true, so settle them before a release.

1. **Should what a UPS uses itself count against its circuit?** It doesn't, though the circuit's form says to leave room. A UPS that gives off 45 W of heat and feeds 1,000 W passes on a 1,000 W circuit, with no warning. Its heat could be counted as a draw, or it could have a field for that.
2. **Can a strip be plugged into a UPS?** Each goes straight to a circuit. Someone who chains them gets no check of the UPS's rating against the strip's load. A strip could name another as its source.
3. **Should a path reach the farthest port?** It ends at the middle of a panel. A port at the far edge needs up to 22.5 cm more at each end, and the spare is 15 cm for the whole cable. Reaching any port would add up to 45 cm to a cable, and lengthen the shopping list.
4. **Do rails travel farther than their device is deep?** The slack is the device's depth, so a 40 cm server on rails that come out 70 cm is 30 cm short. Each device could have a field for its travel.
5. **Is there more than one post?** Upright strips share one, so two of 8U don't both fit a 12U rack. A second post would take one for each circuit.
6. **May an edit to one device cost another its place or its power?** Raising a draw can unplug a smaller device, and growing a device can leave a loose neighbor out, each with a warning. The edited device could give way instead.
7. **Should cables keep their labels once they're printed?** Any change matches and numbers them afresh. The person could pin a cable, as they bolt a device.

## Using it

It opens on a badly stacked sample. Press **Propose a layout** to see what it does, or **Start your own**.

1. List what you have under **Devices**, **Connections**, **Cables** and **Power**. The ⋯ menu switches to feet and pounds, and saves the rack to a file.
2. **Propose a layout**, and look at it from the front, the rear and the side. A dashed cable is one to buy, and a power cord that you own has its circuit's color.
3. Click a device to see where each cable's length goes, or to **bolt it down**. Drag the others or move them with the arrow keys, or propose again around the bolted ones. On a touch screen, tap a device before you drag it.
4. Print **Labels and shopping**, which has the shopping list, a label for each end of each cable, and the order to mount things in.

## The rules, and what's proved

Every position, cable and load that the page shows comes from a `Plan` (site/src/rules/plan.stet). These are proved of every plan, whether it was proposed, dragged together or read from a file.

- **No two devices share a rack unit,** unless one is on the front rails and one on the rear, and their depths and your clearance fit in the rack. Nothing is mounted above the top, or is deeper than the rack, and each device is on the rails or the post that you chose for it.
- **Each connection between mounted devices gets exactly one cable, and so does each cord that's plugged in.** There are no others. A connection runs between the panels that have its devices' ports, and a cord from its device's back to its strip's outlets.
- **Each cable that you own is used at most once, is of the right kind, and is long enough for its routed path,** with either end slid out by as much as its own depth. The path skips the sides of the rack only between fixed neighbors, and reaches any outlet of an upright strip. The length that's chosen for a cable to buy is long enough too, and none is bought while a spare one would do.
- **The draws that you entered never put a circuit over its limit,** even if devices with two cords lose one. No strip is given more than its rating or its outlets. The claims in site/src/rules/loads.stet count these from what you entered, without the code's own counting.

A device that can't be mounted or powered within the rules is left out or left unplugged, and the page says so.

These are proved too.

- **The labels' list matches the plan.** Each cable has one entry, with a code of its own, its two ends, and the very cable of yours that it was given. So the entries never ask for more of a cable than you own.
- **The shopping list has each cable to buy exactly once,** on the line for its kind and length, and has nothing else.
- **An edit that's accepted has what you entered, and loses nothing else** of your devices, connections, cables, circuits or the rack's sizes. A device that's removed takes its connections with it. The result always passes the checks that a saved rack gets when it's opened.
- **Two devices are called hot neighbors** just when both run hot and one is directly over the other.
- **A bolted device stays bolted, and in its spot, through every edit,** until you unbolt or remove it. That includes saving a move or a proposal, and holds even if a file has it bolted where it doesn't fit. Whether a bolted device that was in the rack still fits there is checked on every edit, which is refused if it doesn't. Undo, Redo, opening a file and starting afresh replace the whole rack, bolts and all.
- **The layout that a move or the search arrives at** has every device that was in the rack, and the bolted ones where they were.

## What's only tested

The proofs cover site/src/rules, and stop at the values that it gives to the page. An audit that shares no arithmetic with the code checks units, cables, circuits and strips again, after random changes to the sample and to small, crowded racks.

- That fair edits are accepted, including a cord's move, that a loose device is mounted if there's a free spot, and that a cord is plugged in if a strip could take it.
- That a saved move or proposal comes back with its loose devices and cords as they were, and that an edit made during a search keeps the bolts.
- That the matching leaves the fewest cables to buy for a layout. Small cases are compared with trying every matching.
- That proposals are good. The search is random, and isn't sure to find the best layout, or even one that fits everything when there is one. Another press may do better.
- The forms, the conversion of units, saving and reading back, two tabs at once, and what the page shows, including the figures, the warnings, the drawings, and the words on the labels and the shopping list. How it looks on paper, and that the rack outlasts a killed browser, were only tried by hand.
- That no screen of the sample has a control or a table's cell out of sight to the side, at six widths from 390 to 1920 px. Forms, menus, notices and a device's details are measured at three widths.

## What was decided where the brief is silent

- **A cable's path** runs from the middle of a panel across to the side of the rack, up or down and forward or back, and across again. Each end that slides adds its device's depth. Every cable also gets some spare, which is 15 cm unless you change it, so allow more if your ports are far off center. Fixed neighbors with their ports on their faceplates, such as a switch and a patch panel, are joined directly.
- **Cables match by kind and length alone.** The page doesn't know about plug shapes, speeds or how many ports a device has. Cables that leave the rack, such as a strip's own cord, aren't planned. Lengths are kept to the nearest millimeter.
- **A strip or a UPS** is a device that's plugged straight into one circuit. Chains of strips aren't modeled, and nor is what a UPS uses itself, so leave room for that in the circuit's limit. An upright strip stands on the rear post and takes no rack unit.
- **A device with two cords** counts in full on each circuit that it's plugged into.
- **A proposal** cares most that everything is mounted and powered, and then about second cords and the devices that asked for a UPS. After that it trades cables to buy against low weight, an even load, and gaps between devices of 150 W of heat or more. One cable is worth lifting 100 kg by one unit, and site/src/rules/score.stet has the other prices. It may move any cord to another strip, even a bolted device's.
- **An edit that would move a bolted device is refused,** and so are two devices with one name. A name that's typed is saved with single spaces.
- **A cord can be moved to any strip that can take it as things are.** If that leaves room for a device that had no power, it comes before any second cord.
- **A form can't be saved once another tab has changed its record,** and says so.
- **Starting afresh keeps your units.** A file brings its own, and its loose devices are mounted as it opens, wherever there's room.
- **A saved rack that can't be read** is offered as a file until the next change replaces it.
- **A file may have a device bolted where it doesn't fit,** such as on top of another bolted one. It's left out of the plan with a warning, and keeps its bolts until you press **Unbolt** under Devices. The rest of the rack can be edited meanwhile, and it's mounted if an edit makes it fit.
- **Cables are matched afresh after each change,** so print the labels last. Undo goes back 200 steps, and lasts until the page is reloaded or another tab saves.

## The code

In site/src, rules/ has the types and plain functions, with no vars or views. drawing/ draws the rack, and screens/ has the tabs and forms. store.stet, handling.stet and proposing.stet hold the state.

It uses Stet's look, data tables, undo, icons, file button, dialogs, tabs, menus, toasts, tooltips and shortcuts. These parts were left:

- extra/sortable orders a list, but a rack has gaps, rows of several units, two faces and rows that can't move.
- extra/zoomable pans by dragging and by the arrow keys, which here move devices.
- extra/panes would add a divider, but the drawings scale to fit, and the side panel splits around them on a phone.
- widgets/combobox is for long lists, and a plain select holds a rack's devices.
