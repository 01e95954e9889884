import ./bee { Motion }
import ./harvests { Harvest }
import ./leaps
import ./run { Run }
import ./samples { steady }

// In this drum a standing jump lands 53 ticks after it leaves.
data Player { run: Run, pad: Pad = Pad() }

fn Player.new() -> Player {
  var player = Player { run: Run(Level { wall: 1018.0, crank: steady }) }
  player.wait(60)
  player
}

fn Player.wait(edit self, ticks: Int) {
  for _ in 0..ticks { @run.advance(@pad.take_controls(@run.level, @run.now())) }
}

fn Player.hold_jump(edit self, ticks: Int) {
  @pad.press("space", :jump)
  @wait(ticks)
  @pad.release("space")
}

fn Player.count(self, motion: Motion) -> Int { @run.frames.count(it => it.bee.motion == motion) }

fn Player.flutters(self) -> Int { @run.frames.count(it => it.bee.is_fluttering) }

test "a press makes one jump and no flutter, however short or long it is" {
  var player = Player()
  player.hold_jump(each(0, 1, 200))
  player.wait(100)
  expect player.count(:jumping) == 1 and player.flutters() == 0
}

test "a second press in the air flutters for as long as it's held" {
  var player = Player()
  player.hold_jump(10)
  player.hold_jump(12)
  player.wait(100)
  expect player.count(:jumping) == 1 and player.flutters() == 12
}

test "a press just before she lands is a jump" {
  var player = Player()
  player.hold_jump(49)
  player.hold_jump(20)
  expect player.count(:jumping) == 2 and player.flutters() == 0
}

test "a tap that flutters her straight into a comb still counts as fluttering" {
  var player = Player { run: Run(Harvest.clover.level()) }
  player.pad.press("a", :left)
  player.wait(180)
  player.hold_jump(19)
  player.hold_jump(1)
  expect player.run.now().bee.motion == :bumping and player.flutters() == 1
  expect player.run.has_fluttered()
  expect leaps.leaps(player.run).map(leap => leaps.stretches(player.run, leap, :fluttering).size)
    == [1]
}

test "the later of left and right wins, and the earlier takes over when it's let go" {
  var pad = Pad()
  pad.press("a", :left)
  pad.press("d", :right)
  pad.press("a", :left)
  expect pad.heading() == :right
  pad.release("d")
  expect pad.heading() == :left
}

test "a button stays down until everything that holds it lets go" {
  var pad = Pad()
  pad.press("a", :left)
  pad.press("arrow", :left)
  pad.release("a")
  expect pad.heading() == :left
  pad.release("arrow")
  expect pad.heading() == :still
}

test "a finger that slides changes its button, but one that only hovers does nothing" {
  var pad = Pad()
  pad.slide("finger", :left)
  expect pad.heading() == :still
  pad.press("finger", :left)
  pad.slide("finger", :right)
  expect pad.heading() == :right
}
