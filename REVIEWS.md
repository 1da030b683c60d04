# Reviews

## 2027-01-08, after "Correct a cable's length or color"

One small bug was found, and it causes needless work. Nothing that was tried lost data, panicked or broke one of SPEC.md's three rules.

### What was tried

All of it was done on the built page, in Chromium.

- **The proved rules,** on 45 random racks with bolts, sliding rails, an upright strip and a strip behind a UPS. Each was marked and corrected twice, most after a proposal. Separate arithmetic checked its units, cables, loads and codes.
- **Proposals that disturb as little as possible,** on 28 racks of 12U to 42U whose gaps had to be joined for a new device. A search of every set of up to five devices found nothing lighter to lift.
- **Corrections** of cables that were freed, taken off the list or merged, in feet, and under another tab's form. Odd numbers in the forms, such as `1,5`, `1,500` and `2 m`, were refused.
- **Doing things twice, and getting work back:** double clicks, marking during a search, and replacing a rack and then undoing that or opening its file. Files that were cut short, doubled or had a broken record were refused, and full storage gave a warning.
- **Size.** A proposal took 10 s for 36 devices and 96 connections. For 120 devices and 200 connections it was 36% done after a minute, and could be stopped. The printed mounting order had all 120 rows.

### Bugs

**1. A built device that was left out can lose its marked place to another that comes back with it.** So can an unplugged cord.

The rack is 12U and 80 cm deep. It has a PDU at U1 and a Server at U2–3, both 40 cm deep, and then a NAS at U4 and a Switch at U5, both 70 cm deep. All are loose on the front rails, and the Switch is connected to the Server and to the NAS.

1. Mark it as built, and change the rack's depth to 60 cm. NAS and Switch are left out.
2. Add a Patch panel, which goes to U4.
3. Change the depth back to 80 cm.

The Switch should be back at U5, with the NAS at U6. U5 is free, and README.md says that a built device that was left out "goes back to its marked place or strip if that's free when it can next be mounted or powered". The page put the NAS at U5 and the Switch at U6. Work to do then had the Switch taken out and mounted again, and its D1 and P3 unplugged, run and labeled again.

For cords, take PDU, PDU B and PDU C, with one outlet each, on one circuit. A 100 W Server is in PDU, and a 50 W NAS is in PDU B. Mark it, lower the circuit to 14 W, remove PDU, and put the limit back to 1,440 W. The NAS should be back in PDU B as P2, with the Server in PDU C. The page put the Server in PDU B, and moved the NAS to PDU C as P4.

### For the owner to decide

README.md names each of these, but they could hurt. The worst is first. Unless they say otherwise, they start from the rack in the ticket's cases, just marked as built.

1. **A correction can drop a step that's still needed.** Take D1's red cable off the list, as if it had broken, and remove the connection from NAS to Switch. The steps are rightly to unplug D1 and D2, and to run D1 with the black cable. Now correct that cable to 0.8 m and red. The only step left is "Unplug D2", and there's no label to print. So the one Ethernet cable that's owned is pulled out and never run, and the broken one stays on D1. Likewise, adding a 1 m red replacement for the broken cable and correcting it to 0.8 m gives "The rack is built as planned." Should a cable that was taken off the list stay off it until the next marking?
2. **Plugging a strip into another circuit is no work.** Give the PDU's circuit a limit of 200 W, and add one of 1,440 W. Change the PDU to the new one, and raise the Server to 1,000 W. The page says "The rack is built as planned", with no warning, though the real PDU would put 1,070 W on the 200 W circuit. Should that be a step?
3. **A purchase that joins a row of your own can't be corrected alone.** Own a 1 m black cable in place of the red one, and then mark. The bought cable joins its row. If the shop only had a 2 m blue one, correcting the row makes both 2 m, so the page will trust the 1 m cable on a longer path.
4. **Ports may be farther apart than the path allows.** Faceplate ports on neighbors need only 0.2 m, and the list has a 0.25 m cable, which can't cross a 45 cm panel. Two stacked 4U devices need 0.78 m between their middles, but ports at the far top and bottom are up to 18 cm farther apart, which is more than the spare.
5. **A slip that's typed back can leave work.** Make the Server 3U and then 2U again, and the NAS stays at U5. Undo does put it back.
6. **Two rows can read alike in feet.** Correct the red cable to 3.3 ft and black. There are then two rows of "3.3 ft" black Ethernet, since one is 1,000 mm and the other 1,006 mm.

## 2027-01-08, a second review of the same code

Three more bugs were found. Each gives a worse plan and needless work, and Undo takes each back. Nothing that was tried lost data, panicked or broke one of SPEC.md's three rules.

### What was tried

All of it was done on the built page, in Chromium, and where the review above didn't look.

- **Clicks and drags,** in racks of 4U, 12U and 60U, in windows from 390 to 1,920 px wide, and with the page scrolled. A tap and swipes were tried at 390 px.
- **Edits to a built rack whose devices have two cords:** adding a device, and replacing a strip.
- **Proposals for racks that were made from a known answer.** Of 30 full racks, 29 had everything mounted after one press. Of 30 with tight circuits, outlets and UPSes, 29 had no warning after one press, and the last after two.
- **Odd text.** Names with markup, Hebrew, emoji or 400 letters came back from a reload and from a file. Thirteen odd numbers in each of five fields of the device form were refused or read rightly.
- **The rest of the page:** sorting by a column that Undo then removes, Ctrl+Z after a removal and inside a form, a refused move of a cord, and printing to a PDF in dark mode.

### Bugs

**1. In a narrow window, a click that's meant to choose a device can move it by several units.**

1. Open the sample in a window of 960 × 1,000 px, which is half of a common screen, and scroll to the bottom.
2. With no device chosen, click the Router at U4. Let the mouse slip 1 px sideways while the button is down.

The Router should be chosen, and nothing should move, as happens at 1,001 px wide or higher up the page. Instead the page jumped by 193 px at the press, and the Router went to U11. The PoE switch, VM host and Build server each went down a unit. That was saved with no message, and if the sample had been marked as built, Work to do had 36 steps. It also happened at 800 and 1,000 px wide, and 100 px short of the bottom. A mouse that's held quite still moves nothing.

**2. A new device takes the place of other devices' second cords, though there's room for it elsewhere.**

1. Start an empty rack, which has a 1,440 W circuit, and add one of 900 W.
2. Add PDU A with 4 outlets on the first circuit, and PDU B with 8 on the second.
3. Add Host 1, Host 2 and Host 3, each drawing 300 W with a redundant pair. Each gets a cord in both PDUs. Mark it as built.
4. Add a 2U server, which draws 350 W.

The server should go in PDU A's free outlet, for 1,250 of 1,440 W, with no other cord touched. README.md says that a device is left unplugged only when it must be. The page put the server in PDU B, moved Host 1's second cord to PDU A, and left Host 3's unplugged, saying "No strip has both an outlet and the watts to spare." So Work to do has two hosts lose their second circuit. A proposal mends it.

It can also happen with no warning. Take two 1,440 W circuits, with PDU A (8 outlets) on the first, and PDU B (1 outlet) and PDU C (8) on the second. A 200 W host is marked in A and B. A new switch took B's one outlet though 15 others were free, and the steps moved the host's cord to C, under a new code.

**3. Replacing a strip can put both of a device's cords in the other strip, while the new one stays empty.**

1. Take two 1,440 W circuits, with PDU A on the first and PDU B on the second, each with 8 outlets. Add a 200 W host with a redundant pair, which goes in A and B, and mark it as built.
2. Add PDU C on the first circuit, and remove PDU A.

The freed cord should go in PDU C, which keeps the host on two circuits. That's what happens if PDU B is the one that's replaced. The page listed a step to run it to PDU B, beside the other, and warned "Both cords of Host are on one circuit." A proposal mends it.

### For the owner to decide

These are apart from the six above, and the worst is first. README.md names the first three.

1. **A strip that's edited into a UPS draws nothing.** Tick "It's a UPS" on a saved PDU that has no heat. Its own draw is 0 W, where a new UPS gets 45 W, so a 1,440 W device stays on its 1,440 W circuit with no warning. Should it get the 45 W too?
2. **Raising one draw can unplug several other devices.** A 1,000 W host, a 300 W NAS and a 30 W router are built on a 1,440 W circuit. Raise the host to 1,430 W, and the steps are to unplug the NAS and the router, with warnings. Should the device that was edited be the one to lose its power?
3. **A proposal can keep missing a layout that fits.** In one full 24U rack of 21 devices, 10 of 11 presses still said "There's no room" for a 4U device. The page doesn't say that another press may find some.
4. **In a narrow window, a device's details cover the bottom of the page.** At 960 × 700 px, the sample's U1–2 and its warnings can't be scrolled into view until the details are closed.
5. **Long names read alike in the drawing.** "Proxmox cluster node 1" and "Proxmox cluster node 2" are both drawn as "Proxmox cluster …".
