# Reviews

Bugs 1, 2, 4, 5 and 7 below have been fixed, and so has the double-click in bug 3. The owner has accepted the rest of 3, and 6, as limits, which README.md gives. The questions are settled: a double-click on "Lift it out" was fixed, and the other things stay as they are.

## 2027-01-09, after the burnisher (01683de)

Four bugs, each seen on the page in Chromium. Tones are from 0 to 100, read from the saved picture. A pass is the ticket's, along row 270 from column 200 to column 520, or back.

### Bugs, worst first

**1. A line that's rubbed out comes back as two dark lines after new ink.**
- Input: on a new plate, scratch a needle line along row 270 from column 220 to column 500, and dip for 40 s. Wipe clean, make twenty passes and print. Go to Draw, press Wipe, wipe clean and print again.
- Right: both prints are pale there. The ticket says that rubbing makes lines "print paler", that "I see the new tone at once", and that what's burnished stays so through new ink. README.md allowed only "a trace" at the edge of very deep work.
- Seen: the first print is 1 or less right across the track. The second has two lines of 74 and 73, at rows 260 and 278, which printed 0 or 1 before they were rubbed. Each is about 4 cells wide, and nearly as long as the slip. Nothing shows them until the plate is inked again.
- It also happens beside an ordinary tone. Lay Fine rosin, paint the 100-cell Stop out along row 220, dip for 20 s, wipe clean and make ten passes along that edge. Row 260, in the white, prints 0. After the roller and the rag it prints 56.
- On small plates, off the page, that line in the white was 27 beside 10 s of rosin after twenty passes, and 104 beside 40 s. It darkened with more passes. A 40 s blot, 20 cells square and rubbed until it printed 0, came back with an edge of 75. Rubbing ever more widely did bring that down to 8.

**2. The panel shows Rag, but a drag burnishes the plate.**
- Input: lay Fine rosin, dip for 10 s and press Wipe. Choose Burnisher, press "Wipe it for me", and after 2 s drag three passes to help with the wiping.
- Right: the drag uses the tool that's shown as chosen, or else Burnisher is shown, with its ring. The ticket says "I can see its reach before I press", and burnishing can't be undone.
- Seen: with the pointer over the plate, Rag is the pressed button, the advice is "Rub off the loose ink", and there's no ring. The drag burnishes. After new ink its track prints 28, in a gray of 67.

**3. After a dip that bit nothing, Wipe throws away a drawing without asking.**
- Input: on a new plate, scratch a line. Double-click "Dip it in the bath", with 150 ms between the clicks, so that the second lands on "Lift it out". Press Wipe. Pressing Bite and then Draw within one frame does the same.
- Right: it asks "Take off the wax?", as it does with no dip. README.md says that the page asks before it "strips the ground from lines that haven't been bitten".
- Seen: the dip is listed as 0.1 s, or as 0.0 s the second way, and the scales have 0.000 g in the bath. Nothing is asked, the wax comes off, and the print is blank where the line was.

**4. Just after Print, a burnisher that's all but still rubs a long streak.**
- Input: on the gray plate, choose Burnisher, print, and wait until the print fills the view. Press Wipe, and half a second later press the pointer down where column 300 of row 310 will come to rest. Hold it for 2 s, move it by one pixel, and let go.
- Right: at most one dab, under the pointer. The ticket says that it goes by how far it has moved, and that a still hand does nothing.
- Seen: a streak about 120 cells long, from column 300 to column 420, prints 15 paler. The view was still gliding back from the print when the pointer went down.

### For the owner to decide

Each of these was seen, and may be deliberate.
- **A lost GPU undoes all the burnishing since the last pause.** Twenty passes over 10 s, with no pause of more than half a second, were all gone, and the page said "Your work was brought back." That fits your two seconds, but not the ticket's "stays burnished through a lost GPU".
- **Burnishing a hole turns it from white to black.** A line that had 200 s is bitten right through, and prints as bare paper. After twenty passes along it, it still does. After new ink it's a solid black band, over 20 cells wide. This was on a small plate, off the page.
- **The burnisher is still the chosen tool at the next plate's Wipe,** where a first drag is likely to be meant for the rag.
- **A sketch that you've stopped out but not dipped goes at Wipe with no question,** and so does your stop-out.
- **A seventh print puts away your oldest with no question,** whether or not it was saved.
- **On a phone, a tap on the print leaves the loupe there.** Back at Wipe it still shows the paper, and there's no ring on the plate.

### Also tried, with nothing found

- The scales kept their figures through burnishing along all four edges, into the corners and across a lost GPU. An earlier print was saved byte for byte the same after two losses. Burnishing was kept when the tab was hidden just before a loss.
- On a full plate, off the page, a lone square of rosin and a wide field stayed within 7 of each other, with either rosin, from 1 s to 40 s.
- A 10 s line and a 10 s blot rub out and stay out after new ink, at 4 or less.
- 150 random steps on the page gave no panic.

Not tried: a real GPU, a real finger, or a loss in the middle of a backup.

## 2027-01-09, a second look at the same code (9c01432)

Three more bugs, each seen on the page in Chromium. The four above are still open, and I didn't try them again. Besides page tests, I ran the served page in real time with a GPU in software, since a page test didn't let me catch a backup half done.

### Bugs, worst first

**5. A double-click on "Go back" pulls a print, and so destroys the oldest.**
- Input: in a window of 1128 by 680, pull six different prints and go back to Wipe. Press Prints and "5 before". Double-click the middle of "Go back", with 150 ms between the clicks.
- Right: you're at Wipe with the same six prints. README.md says that old prints can be reached without pulling a new one, and that going back changes none. Prints was added so that looking for an old print couldn't destroy it.
- Seen: the second click lands on "Pull a print". The stage is Print, nothing is asked, and "5 before" now saves as the second print. The first, which was just in view, is gone for good.

**6. On a slow GPU, burnishing that was left alone for 8 s is lost with the GPU.**
- Input: in real time, at 5 to 8 frames a second, lay Fine rosin, dip for 10 s and press Wipe. Make ten passes along row 450, and at once press "Wipe it for me". Touch nothing for 8 s, and then crash the browser's GPU process.
- Right: the streak is still there. README.md says that the plate comes back from no earlier than when you last "left it alone for two seconds", and the ticket says that burnishing stays through a lost GPU.
- Seen: the page says "Your work was brought back." When the plate is wiped, row 450 is as gray as the rest. The same passes along row 350, with the same 8 s but no "Wipe it for me", were kept. On a blank plate, 5 s of the etcher's wiping was all lost in the same way.
- One backup took about 0.9 s here with the page at rest. I had no quick GPU to try, and it may not happen on one.

**7. After an aquatint or burnishing, bitten lines vanish under new wax.**
- Input: on the gray plate make twenty passes, go to Draw, scratch a needle line along the path and dip for 6 s. Wipe clean and print, and go to Draw again.
- Right: the line shows. README.md says that "lines that have been bitten show through every ground and stop-out". The aquatint's ticket asked for a difference of at least 30 of 255 from the ground beside them.
- Seen: the line prints 69 in a white of 0, but can't be seen under the wax, even in the loupe's view from above. Its color is (96, 120, 146), and beside it is (95, 119, 144). Under Fine rosin they differ by 9.
- It happens without the burnisher too. Ask for a sketch, add a needle line, and dip for 6 s. Lay Fine rosin, dip for 10 s, press Wipe and go back to Draw. The whole plate is blue, and the picture can hardly be made out. The needle line differs from its ground by 10 to 15, where it had differed by 105 under the fresh rosin.

### For the owner to decide

Each of these was seen, and may be deliberate.
- **A quick rag wipes more than a slow one.** One pass across a freshly inked plate leaves a tone of 26 in moves of 4 cells, 14 in moves of 40, and 5 in moves of 90. Your figure only covers moves of up to 4 cells, but a sweep across the plate in 0.3 s has moves of 40 at 60 frames a second.
- **One stroke of the scraper prints almost all black after 40 s,** though its advice says "It'll wipe pale, with a dark rim." Each rim is about 12 cells wide, and only the middle 4 cells are pale. A patch that's over 100 cells wide does wipe pale.
- **A double-click on "Lift it out" puts the plate back for a whole new dip.** Lifting a 3 s dip early gave "1.2 s, 3.0 s".
- **"Dip it in the bath" and "Pull a print" drop the keyboard's focus.** So Enter doesn't lift a plate that Enter dipped, until you've pressed Tab.
- **Over the newest print, the loupe cuts through the plate as it is now.** With a blank print in view, it showed wax and a groove that was bitten after that print was pulled.

### Also tried, with nothing found

- The GPU was lost at each of the three reads of a dip's backup, and at five points in a print's. The page always came back with all its copper, and with no dip listed that it hadn't had. A loss in a print's backup could leave you at Wipe with that print on the bench.
- A double-tap on a phone doesn't answer the question that its first tap opens. A finger that's lifted behind a dialog doesn't stay down.
- Nothing runs off the side at Draw, in nine windows from 320 to 1151 pixels wide, including phones on their sides.
- The scales' total held through a feathered dip of over 150 s that bit right through, and through 330 s of Watch. The page's memory stayed at 79 MB from the eighth plate to the sixteenth.
- "Wipe it for me" leaves 3 or less out to the corners, even if it's pressed while the roller is still going.
- Off the page: 1,500 of the etcher's seeds gave no panic. Feathering one part of an aquatint left its squares within 7 of each other. A broad hollow stayed under 8 for dips of up to 240 s. Either rosin, after 1 to 120 s, got paler with more passes, and the middle of the track kept its tone through new ink.

Not tried: a real GPU, a real finger or pen, or any browser but Chromium.
