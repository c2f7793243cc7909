// Runs the game: it hears the page's input, ticks at a steady rate, and draws on every frame.
import browser
import gpu
import router
import ./gestures { Gesture }
import ./hands { Hands }
import ./keeping
import ./keys { Action }
import ./picture/camera { Camera, Clearing }
import ./picture/scene { Scene }
import ./rules/floor { ticks_per_second }
import ./rules/game { Game }
import ./rules/race { Finish }
import ./rules/verdict { Verdict }
import ./status { Status }
import ./visit { Input, Visit }

// Everything stands still while one of these is open.
pub type Reading = help | scrapbook

pub var reading: Reading? = none
pub var has_gpu: Bool? = none
pub var hands = Hands()
pub var status = Status {}
pub var arrival: (Finish, Verdict?)? = none
pub var is_close_up = false
var camera = Camera {}
var inputs: List<Input> = []
var wants_fresh_start = false

// The room's seed is kept in the address, so that a room can be shared.
pub live seed: u32? = u32.of(try router.query("room")?.to_int())

// The choice goes in the address too, so that crossing the room doesn't move you on to another.
task choose_room {
  run while @seed is none

  await until not keeping.is_loading
  enter(keeping.book.first_uncrossed())
}

pub fn enter(seed: u32) {
  router.replace("?room={seed}")
  start_over()
}

pub fn enter_next_room() {
  if @seed is some(seed) { enter(seed +% 1) }
}

pub fn start_over() { (@wants_fresh_start, @arrival) = (true, none) }

pub live is_paused = @reading is not none

pub fn pause_for(reading: Reading) {
  @reading = reading
  @hands.pause()
}

pub fn resume() { @reading = none }

pub fn hear(gesture: Gesture) {
  made = if @is_paused {
    @hands.make_while_paused(gesture, @camera)
  } else {
    @hands.make(gesture, @camera)
  }

  if made is some(input) { @inputs.push(input) }
}

// Does what a key or a button asks for.
pub fn perform(action: Action) {
  match action {
    :dash => hear(:command(:dash))
    :rest => hear(:command(:rest))
    :aim => hear(:command(:toggle_aiming))
    :throw => hear(:command(:throw))
    :guide => hear(:command(:toggle_guide))
    :close_up => @is_close_up = not @is_close_up
    :start_over => start_over()
    :scrapbook => pause_for(:scrapbook)
    :help => pause_for(:help)
  }
}

// A browser may take its GPU away, as after a long sleep, and then have none for a while.
task find_gpu {
  loop {
    @has_gpu = await gpu.start()
    if @has_gpu == true {
      await gpu.lost()
      @has_gpu = none
    }

    await sleep(2s)
  }
}

// Only the scene is on the GPU, so if that's lost the game just waits.
pub fn run(canvas: HTMLCanvasElement) {
  loop {
    _ = await Window.next_frame()
    var visit = Visit(@seed else continue)
    (@wants_fresh_start, @arrival) = (false, none)
    while not is_abandoned(visit) {
      if @has_gpu == true { await play(edit visit, canvas) } else { _ = await Window.next_frame() }
    }
  }
}

fn is_abandoned(visit: Visit) -> Bool { @wants_fresh_start or @seed != visit.seed }

fn play(edit visit: Visit, canvas: HTMLCanvasElement) {
  forget_gestures(edit visit)
  var scene = Scene(visit.game, visit.is_lesson()), last_frame: F64? = none, ticks_due = 0.0
  var drawn_size: (Int, Int)? = none
  loop {
    now = await Window.next_frame()
    if @has_gpu != true or is_abandoned(visit) { return }

    // A hidden tab gets no frames, so the gap is limited.
    seconds = if @is_paused { 0.0 } else { min((now - (last_frame else now)) / 1000.0, 0.1) }
    last_frame = now
    ticks_due += seconds * F64(ticks_per_second)

    for input in replace(edit @inputs, []) { visit.hear(input) }
    while ticks_due >= 1.0 {
      tick(edit visit)
      scene.track(visit.game)
      ticks_due -= 1.0
    }

    // Drawing a picture that stands still would only slow the scrapbook down.
    if replace(edit drawn_size, Window.size()) == Window.size() and @is_paused { continue }
    scene.animate(visit.game, visit.race, F32(ticks_due), F32(seconds), zoom_for(visit.game))
    collected = keeping.book.entries.get(visit.seed)?.marbles else [false; 3]
    scene.draw(visit.game, visit.marbles, collected, canvas, measure_clearing(canvas))
    (@camera, @status) = (scene.camera, Status.of(visit))
  }
}

// Only the tick that reaches the kitchen records, so a forgotten visit can't come back.
fn tick(edit visit: Visit) {
  had_arrived = visit.game.has_arrived()
  visit.tick()
  if not had_arrived and visit.race.finish is some(finish) {
    @arrival = (finish, keeping.record(visit.seed, finish))
  }
}

// What was done in another room, or at a blank screen, wasn't meant for this picture.
fn forget_gestures(edit visit: Visit) {
  @hands.start_afresh()
  @inputs.clear()
  if visit.controls.steering is not none { visit.hear(:stop_steering) }
}

// How the words wrap depends on the window, the font and the device, so only the browser knows.
fn measure_clearing(canvas: HTMLCanvasElement) -> Clearing {
  whole = canvas.get_bounding_client_rect()
  above = document.element("main > header").get_bounding_client_rect()
  below = document.element("main > footer").get_bounding_client_rect()
  height = max(whole.height, 1.0)
  Clearing {
    top: F32(max((above.bottom - whole.top) / height, 0.0)),
    bottom: F32(min((below.top - whole.top) / height, 1.0)),
  }
}

// The view leans in to watch a hug, and is on its way back out before you can move again.
fn zoom_for(game: Game) -> F32 {
  if @is_close_up { return 2.4 }
  is_wanted =
    game.hug_left > 15 and not window.match_media("(prefers-reduced-motion: reduce)").matches
  if is_wanted { 2.2 } else { 1 }
}
