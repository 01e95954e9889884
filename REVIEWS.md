# Reviews

## 2027-01-09, at 9ffb575

**No bug found.**

### What I tried

- **The rules,** in 900 runs of random keys over all six drums, each of up to 4,000 ticks. I cut each at a random tick and played it on, and sent each win through its link. All came back the same in every frame and drop. She was never inside a comb, no leap bent from above, and her place on the drum agreed with the spot that's drawn.
- **Playing on,** in the built site in Chromium: P after pausing, seeking, skipping, changing speed or copying, at 3×, straight after V, and 30 times in a row; ticks 0, 17,999 and 18,000; and a quicker and then a slower win after going back. The moment, the best time and the kept run were right each time.
- **The largest input:** wins of nearly five minutes in Clover and Buckwheat. Their links open in under 0.3 s, and play at 50 frames a second or more.
- **Links and storage:** a link opened during a pause, with a query, escaped, cut short or running on; Back and Forward; two tabs; and storage that's full or blocked.
- **Controls:** double clicks on the buttons that change screens, and touch at 320 × 568, 568 × 320 and 844 × 390.

### For the owner to decide

README.md gives the rules behind 1 to 4. The worst comes first.

1. **Nothing says that a run is practice until its replay.** With nothing saved, choose "Watch a bee do it" in Clover and press P at once, at tick 10, when the example has only stood still. Play Hop 54. Neither the button, the game nor the pause says that it won't count. She wins in 0:06.4 with every jump your own, and no time, honor or run is saved. This is README.md's open question.
2. **A practice win's link shows honors that its player was refused.** Play Clover's example from tick 499, touch nothing, and copy the link. It opens as "A friend's run", with 0:08.3 and both honors, and no word of practice.
3. **A bad link ends the run that's under way.** Open `/#clover-Ez` in a tab that's in the middle of a game. The first screen shows, and Back doesn't bring the run back.
4. **The gauges can cover her on a small phone that's on its side.** Working from the camera at 568 × 320, she was under them for about one tick in 2,000 of random play, and for 0.4 s at most. At 320 × 568 she never was.
5. **"Link copied" can show on another run's replay.** Copy the link of your best in Clover, and within five seconds open your best in Buckwheat. The toast comes back there, while the clipboard has Clover's link.
6. **P does nothing in a Cyrillic keyboard layout,** where that key gives "з". The button still works.
