# Reviews

## 2027-01-08, after "Correct a cable's length or color"

One small bug was found, and it causes needless work. Nothing that was tried lost data, panicked or broke one of SPEC.md's three rules.

### What was tried

All of it was done on the built page, in Chromium.

- **The proved rules,** on 45 random racks with bolts, sliding rails, an upright strip and a strip behind a UPS. Each was marked and corrected twice, most after a proposal. Separate arithmetic checked its units, cables, loads and codes.
- **Proposals that disturb as little as possible,** on 28 racks of 12U to 42U whose gaps had to be joined for a new device. A search of every set of up to five devices found nothing lighter to lift.
- **Corrections** of cables that were freed, taken off the list or merged, in feet, and under another tab's form. Odd numbers in the forms, such as `1,5`, `1,500` and `2 m`, were refused.
- **Doing things twice, and getting work back:** double clicks, marking during a search, and replacing a rack and then undoing that or opening its file. Files that were cut short, doubled or had a broken record were refused, and full storage gave a warning.
- **Size.** A proposal took 10 s for 36 devices and 96 connections. For 120 devices and 200 connections it was 36% done after a minute, and could be stopped. The printed mounting order had all 120 rows.

### Bugs

**1. A built device that was left out can lose its marked place to another that comes back with it.** So can an unplugged cord.

The rack is 12U and 80 cm deep. It has a PDU at U1 and a Server at U2–3, both 40 cm deep, and then a NAS at U4 and a Switch at U5, both 70 cm deep. All are loose on the front rails, and the Switch is connected to the Server and to the NAS.

1. Mark it as built, and change the rack's depth to 60 cm. NAS and Switch are left out.
2. Add a Patch panel, which goes to U4.
3. Change the depth back to 80 cm.

The Switch should be back at U5, with the NAS at U6. U5 is free, and README.md says that a built device that was left out "goes back to its marked place or strip if that's free when it can next be mounted or powered". The page put the NAS at U5 and the Switch at U6. Work to do then had the Switch taken out and mounted again, and its D1 and P3 unplugged, run and labeled again.

For cords, take PDU, PDU B and PDU C, with one outlet each, on one circuit. A 100 W Server is in PDU, and a 50 W NAS is in PDU B. Mark it, lower the circuit to 14 W, remove PDU, and put the limit back to 1,440 W. The NAS should be back in PDU B as P2, with the Server in PDU C. The page put the Server in PDU B, and moved the NAS to PDU C as P4.

### For the owner to decide

README.md names each of these, but they could hurt. The worst is first. Unless they say otherwise, they start from the rack in the ticket's cases, just marked as built.

1. **A correction can drop a step that's still needed.** Take D1's red cable off the list, as if it had broken, and remove the connection from NAS to Switch. The steps are rightly to unplug D1 and D2, and to run D1 with the black cable. Now correct that cable to 0.8 m and red. The only step left is "Unplug D2", and there's no label to print. So the one Ethernet cable that's owned is pulled out and never run, and the broken one stays on D1. Likewise, adding a 1 m red replacement for the broken cable and correcting it to 0.8 m gives "The rack is built as planned." Should a cable that was taken off the list stay off it until the next marking?
2. **Plugging a strip into another circuit is no work.** Give the PDU's circuit a limit of 200 W, and add one of 1,440 W. Change the PDU to the new one, and raise the Server to 1,000 W. The page says "The rack is built as planned", with no warning, though the real PDU would put 1,070 W on the 200 W circuit. Should that be a step?
3. **A purchase that joins a row of your own can't be corrected alone.** Own a 1 m black cable in place of the red one, and then mark. The bought cable joins its row. If the shop only had a 2 m blue one, correcting the row makes both 2 m, so the page will trust the 1 m cable on a longer path.
4. **Ports may be farther apart than the path allows.** Faceplate ports on neighbors need only 0.2 m, and the list has a 0.25 m cable, which can't cross a 45 cm panel. Two stacked 4U devices need 0.78 m between their middles, but ports at the far top and bottom are up to 18 cm farther apart, which is more than the spare.
5. **A slip that's typed back can leave work.** Make the Server 3U and then 2U again, and the NAS stays at U5. Undo does put it back.
6. **Two rows can read alike in feet.** Correct the red cable to 3.3 ft and black. There are then two rows of "3.3 ft" black Ethernet, since one is 1,000 mm and the other 1,006 mm.
