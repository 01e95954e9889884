# Reviews

## 2027-01-09, at 9ffb575

**No bug found.**

### What I tried

- **The rules,** in 900 runs of random keys over all six drums, each of up to 4,000 ticks. I cut each at a random tick and played it on, and sent each win through its link. All came back the same in every frame and drop. She was never inside a comb, no leap bent from above, and her place on the drum agreed with the spot that's drawn.
- **Playing on,** in the built site in Chromium: P after pausing, seeking, skipping, changing speed or copying, at 3×, straight after V, and 30 times in a row; ticks 0, 17,999 and 18,000; and a quicker and then a slower win after going back. The moment, the best time and the kept run were right each time.
- **The largest input:** wins of nearly five minutes in Clover and Buckwheat. Their links open in under 0.3 s, and play at 50 frames a second or more.
- **Links and storage:** a link opened during a pause, with a query, escaped, cut short or running on; Back and Forward; two tabs; and storage that's full or blocked.
- **Controls:** double clicks on the buttons that change screens, and touch at 320 × 568, 568 × 320 and 844 × 390.

### For the owner to decide

README.md gives the rules behind 1 to 4. The worst comes first.

1. **Nothing says that a run is practice until its replay.** With nothing saved, choose "Watch a bee do it" in Clover and press P at once, at tick 10, when the example has only stood still. Play Hop 54. Neither the button, the game nor the pause says that it won't count. She wins in 0:06.4 with every jump your own, and no time, honor or run is saved. This is README.md's open question.
2. **A practice win's link shows honors that its player was refused.** Play Clover's example from tick 499, touch nothing, and copy the link. It opens as "A friend's run", with 0:08.3 and both honors, and no word of practice.
3. **A bad link ends the run that's under way.** Open `/#clover-Ez` in a tab that's in the middle of a game. The first screen shows, and Back doesn't bring the run back.
4. **The gauges can cover her on a small phone that's on its side.** Working from the camera at 568 × 320, she was under them for about one tick in 2,000 of random play, and for 0.4 s at most. At 320 × 568 she never was.
5. **"Link copied" can show on another run's replay.** Copy the link of your best in Clover, and within five seconds open your best in Buckwheat. The toast comes back there, while the clipboard has Clover's link.
6. **P does nothing in a Cyrillic keyboard layout,** where that key gives "з". The button still works.

## 2027-01-09, at 9f8274e

**No bug found.** This second review looked where the first didn't, and didn't go over what README.md calls proved.

### What I tried

All but the physics was tried in the built site, in Chromium, where touch is emulated.

- **Long sessions:** about 8,000 random steps of play, seeking, playing on, racing, copying, opening links and reloading, with wins in five drums. After each, I compared the screen, the rival, the practice mark, the verdict and what was saved with a model of the rules. They always agreed. 1,200 changes of screen left no extra frame loop, and the clock kept time.
- **The physics,** in 2,400 runs of random keys. No press of jump was lost while she stood, no ledge lifted her by over 30 units, and no scrape lasted half a second. Her longest leap took about 45 seconds, which README.md allows. The page doesn't call the browser's own sine or arctangent, so a link shouldn't depend on the browser.
- **Layout:** the first screen, the game, the pause and a win's replay, at 153 sizes from 320 × 300 to 2560 × 1440, with touch and without. Nothing overlapped or ran off the side. I also tried large text, forced colors and resizing a stopped replay.
- **Controls:** Caps Lock, Tab through the pause, Escape many times over, two fingers, turning the phone with a thumb down, and leaving the site with a key held and coming Back.
- **What the browser may refuse or spoil:** no clipboard at all, muting and playing on a phone when storage is full or blocked, and saved scores with a broken entry or an unknown drum.

### For the owner to decide

The worst comes first. The first review's six still stand.

1. **The notice of a failed save covers the touch controls.** On an upright phone (390 × 844 or 320 × 568) whose storage is full or blocked, win Clover and choose Start over. "Your changes couldn't be saved on this device" hides four fifths of both arrows and of Jump while the clock runs, and holding the middle of an arrow doesn't move her. At 390 × 844 it hides the replay's slider and "Play from here" too. It was still there after a minute, but one tap on Dismiss clears it.
2. **Pause and Replay ignore a tap while the other thumb is running her.** Hold the left arrow, and tap either with a second finger. The game goes on. Pause works once the thumb is lifted.
3. **Escape doesn't pause while a tooltip shows.** In the game, rest the mouse on the Replay button and press Escape. Only the tooltip goes, and it takes a second press to pause.
4. **Large text hides the pollen count on a phone.** At 360 × 640, with the browser's text at 21 pixels in place of 16, the Replay button covers most of "0 of 3".
5. **One broken score hides those of every drum.** Store a good score for Orange blossom beside `"lavender":{"ticks":-1}`, and win Clover. The saved scores then have Clover alone, and the old text is set aside under `scores.unread`. I found no way to get such an entry by playing.
