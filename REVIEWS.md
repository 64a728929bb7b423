# Reviews

## 2027-01-08, of 77bb54e

Three bugs, all of which need the browser to falter. None was found in the rules when presses arrive promptly.

**Tried,** on the built page in Chromium:

- 720 generated dances, against a model written from README.md's rules. They had presses at each edge of the timing, dropped and extra steps, arms around the last two beads, stamps and strums reported up to 240 ms late, and arms up to 100 ms late. Every score, outcome, meter and flourish agreed.
- Keys and emulated touch in real time, with and without stutters. Pausing twice, the help, both solo shows, both players mashing through the longest dance, and a key after eight hours away.
- A show of four flourishes at 15 sizes of window, saving it twice, and playing again.

Not tried: listening, a real phone, or another browser.

Below, it's "Two players", and Lola's phrase is heel, toe, heel, invented 400 ms apart. Times are in ms from the first repeat's first step, so steps are due at 0, 376 and 752, and then at 1480, 1832 and 2184. Unless a case says otherwise, both play exactly and keep the silence.

### Bugs

**1. A stutter makes an arm that was pressed in time miss its repeat, and a dancer who stops loses all her applause.**

- Input: Lola presses the arm at 2150, between the last two beads as the hint advises. A frame is drawn at 2285 or 2300, and then the press is reported. She stops after the step at 2184. It also happens with no control of the frames: use the pads by touch, and keep the page busy for 210 ms from 2100 (7 times in 7). With keys, a busy page didn't do it (0 in 4), but delivering them at 2300 did (3 in 3).
- Right: "A clean stop", "Lola takes 16 in applause, with a flourish.", Lola 16 and Mateo 6, as when it's reported by 2284. README.md says that a press is judged by its own time and not by when it's reported, and that an arm that's raised by the last step stops the dance after that repeat. The exception that it gave was only for when the 400 ms of warning begin.
- Seen: no pause, "Once more", and then "No trap" and "No applause for Lola.", Lola 0 and Mateo 6. Her stamps in the same stutter were counted at their own times.
- Lowering the arm goes wrong too. Raise it during the count-in, which ends at -376, and press again at -426, reported at -256. It should come down, but stays up, and the dance ends after one petal.

**2. After the browser resets its graphics, the shawl, the finished flowers and the room are gone.**

- Input: start Chromium with an accelerated canvas (`--use-gl=angle --use-angle=swiftshader --enable-unsafe-swiftshader --ignore-gpu-blocklist --enable-gpu --enable-gpu-rasterization`). Finish a dance, swap roles, wait two seconds, and send the DevTools command `Browser.crashGpuProcess`. That stands in for a driver's reset, or a phone taking back its graphics memory. Then play on.
- Right: the whole stage comes back, since the browser restores the canvases and the show goes on. SPEC.md has the players embroider a shawl that records every slip.
- Seen: the artists, the hoop and the audience come back on a bare dark background. The shawl, the first dance's flower and the room were still missing in the next dance's second repeat. They came back when the window was resized.

**3. A freeze that begins just before the first repeat swallows its steps, with no pause.**

- Input: no frames come from -386, which is 10 ms before the count-in ends, until 604. The players wait for the picture, and Lola stamps at 752.
- Right: "Paused", as when the freeze begins 20 ms later. README.md says that freezing for over 250 ms pauses once the repeats have begun, and 980 ms of this freeze are in the first repeat.
- Seen: the dance goes on with two steps already past, and the petal is sewn as "Off the phrase" and "0 tight".

### For the owner to decide

README.md names each of these gaps, except the last.

- **A pause just before a step can cost all the applause.** With the arm up at 2000, Escape at 2174 and then "Carry on", the step is due 10 ms after "Ready in 1" goes. A stamp that's 30 ms early is inside the allowance, but is ignored because the pause isn't over: "No trap", and 0 in place of 16. Either player can press Escape, and a freeze pauses too. Should the dance go on from a little earlier?
- **A strum on the beat that never comes can escape the trap.** In the seventh repeat she raises the arm 70 ms after the last step is due, and stamps it 80 ms late. He strums 464 ms after it was due, as the spark comes round to the first bead. The arm hasn't yet been up for 400 ms, so it's a snag and "A clean stop", which pays her 37 where a catch pays 74.
- **A late arm pays no flourish if the last repeat was finished but not kept to.** With the arm at 2000 and the last step stamped and strummed at 2334, she takes 3. The ticket's words alone give 13. This is README.md's open question.
- **A guitarist scores without following.** Against eight steps invented 250 ms apart, a strum every 200 ms regardless earned 41 of the 64 points, and left her 5 loops.
- **"Play again" and "Menu" discard an unsaved shawl without asking,** and lie on either side of "Save the shawl".
- **Wireless headphones get no allowance,** and their delay is often over 100 ms. This one couldn't be tried.
- **Mateo says "That was a flourish." when none was paid.** With the arm at 0 and a strum at 1480, he says it above "Lola takes double applause: 6."

## 2027-01-08, of 7b62f6f

One new bug, which costs the guitarist a point and needs no stutter. The code is the same as in the review above, whose findings still stand and weren't tried again.

**Tried,** on the built page in Chromium, where that review didn't look:

- A last repeat with a dropped, extra or wrong-footed step, together with a late last stamp.
- The focus, after clicks on the stage, a disabled pad and the tools, and after Tab. The help during the countdown, and scrolled by touch. Going to another page and back, and a frozen tab, after which the dance and its sound went on.
- Six stages of a show at 35 sizes of window, with a mouse, with touch, with a wider font and with larger type. High contrast with an Arabic locale, and keys as Dvorak and Colemak send them.
- The saved picture of a show with full, looped and unraveled flowers, and the beads of a slow phrase with steps 110 ms apart, by eye.
- About 450 dances of random keys, late reports and freezes, with two players and solo, and 130 minutes of the title screen on a fast clock. There was no panic, and the title screen's memory stayed near 4 MB.
- A dance of 56 steps in real time with no GPU, at up to 2560 by 1300 and double density, which scored exactly. As a phone with the processor slowed six times, frames took up to 400 ms and it paused, as README.md says. A heel, a chord and a clap together don't clip.

Not tried: listening, a real phone, a screen reader, another browser, or Palatino, which this machine lacks.

The phrase and the times below are as in the review above.

### Bugs

**4. In a last repeat with a dropped or extra step, a strum that meets a late last stamp is lost.**

- Input: Lola stamps at 0, and raises the arm at 100. She drops the toe, and stamps the last heel at 902, which is 150 ms late. Mateo strums at 0, 376 and 962, which is 60 ms after her stamp.
- Right: "3 tight  +3", and Mateo 3. README.md times the guitarist against the dancer's actual stamp, with 100 ms either way. It says that a stamp within 200 ms stands for its step, and that the dance doesn't stop until 101 ms after the last step is stamped. He does get 3 for the same strums if the arm stays down, or if she stamps at 376 on either foot.
- Seen: "2 tight  +2", Mateo 2, and a gray loop on the shawl for a stamp that he met. It happened with chosen frames, and 3 times in 3 with keys in real time. A strum at 952 still counts.
- It's also 2 in place of 3 if she stamps the toe at 376, which he strums, and adds another at 560.

### For the owner to decide

- **A strum that just misses its pad can discard the finished shawl.** This adds to the question above about "Play again". On an upright phone, that button appears 14 px above Lola's "Up" pad the moment that she's caught in the last dance, when she may well be still strumming. An emulated tap 8 px above the pad started a new show, at 390 by 664, 360 by 640 and 320 by 568. Should the buttons wait a moment?
- **The page's fit depends on the font.** README.md's sizes were checked in Liberation Serif, but the page asks for Palatino first, and otherwise takes any serif. With DejaVu Serif at 667 by 375, a show that ends in a caught flourish scrolls by 33 px, which hides the header's scores, and the meter's words overrun its plate. With the usual font and the browser's type set to 20 px, it scrolls by 157 px, and the three buttons are stacked. They can still be reached. Should the page bring its own font?
- **The letters are wrong on Dvorak and Colemak.** README.md says that keys go by their place, but the page only names letters. On Dvorak, "Stamp 3 to 8 brisk steps with D and F" names two keys that do nothing, and so do J and K. On Colemak, F raises Lola's arm, and E strums for Mateo.
