// Follows one request through a run, for the laws in requests.stet.

part of proved

// A request that an app makes.
pub data Ask { app: AppId, service: ServiceId, command: Command, limit: u16? }

spec fn Ask.is_accepted_by(self, board: Board) -> Bool {
  u32(@app) < 3 and board.request_refusal(u32(@app), u32(@service)) is none
}

// Whether the app asks that service for nothing more in these turns.
spec fn Ask.is_last_in(self, turns: [Turn]) -> Bool {
  every turn in turns { not turn.asks(@app, @service) }
}

// One request, and what its app and the drivers have seen of it so far.
pub data Story {
  app: AppId,
  service: ServiceId,
  limit: u16?,
  ticks: Int = 0,               // How many have passed since it was accepted.
  starts: Int = 0,              // How many times a driver got it.
  started_at: Int = 0,          // What `ticks` was then.
  has_canceled: Bool = false,   // Whether the app canceled it, whatever the answer.
  was_withdrawn: Bool = false,  // Whether the answer was `withdrawn`.
  callbacks: Int = 0,           // How many the app has collected from the service.
  ending: Ending? = none,       // What the last of those said.
}

// Makes the request, and then takes the turns.
fn Story.of(edit board: Board, ask: Ask, turns: [Turn]) -> Story {
  proved require ask.is_accepted_by(board) and ask.is_last_in(turns)
  claim result.is_of(ask) and result.agrees_with(board)
  claim if board.lives_on(u32(ask.app), old board) { result.is_not_dropped(board) }

  Ask { app, service, command, limit } = ask
  board.request(app, service, command, limit) catch _ { panic("the app can make this request") }
  var story = Story { app, service, limit }
  story.take_turns(edit board, turns)
  story
}

fn Story.take_turns(edit self, edit board: Board, turns: [Turn]) {
  proved require @agrees_with(board) and every turn in turns { not turn.asks(@app, @service) }
  claim @keeps_what_was_true(old self, turns, board, old board)

  for at, turn in turns {
    // What one turn keeps true, any number of them keep true.
    invariant @keeps_what_was_true(old self, turns[..at], board, old board)

    @take_turn(edit board, turn)
  }
}

// Takes a turn, and notes what the app or a driver sees of the request in it.
fn Story.take_turn(edit self, edit board: Board, turn: Turn) {
  proved require @agrees_with(board) and not turn.asks(@app, @service)
  claim @keeps_what_was_true(old self, [turn], board, old board)

  match turn.step {
    :start_job(service) if service == @service => if board.start_job(service)?.app == @app {
      @starts += 1
      @started_at = @ticks
    }
    :cancel(service) if service == @service and turn.app == @app => {
      answer = board.cancel(@app, service) catch _ { return }
      @has_canceled = true
      if answer is :withdrawn { @was_withdrawn = true }
    }
    :next_callback if turn.app == @app => {
      if board.next_callback(@app) is some(callback) and callback.service == @service {
        @callbacks += 1
        @ending = callback.ending
      }
    }
    :pass_ticks(ticks) => {
      board.pass_ticks(ticks)
      @ticks += ticks
    }
    else => @take_unseen_turn(edit board, turn)
  }
}

// Takes any other turn, in which there's nothing to note.
fn Story.take_unseen_turn(self, edit board: Board, turn: Turn) {
  proved require @agrees_with(board) and not turn.asks(@app, @service)
  proved require turn.step is not :pass_ticks(_) and turn.step != :start_job(@service)
  proved require turn.app != @app
    or (turn.step is not :next_callback and turn.step != :cancel(@service))
  claim @keeps_what_was_true(self, [turn], board, old board)

  _ = take_step(edit board, turn.app, turn.step)
  prove turn.explains(u32(@app), u32(@service), board, old board)
  prove board.life(@app) >= (old board).life(@app)
  prove board.lives_on(u32(@app), old board)
    or board.life(@app) > (old board).life(@app)
    or board.has_crashed(@app)

  prove if board.lives_on(u32(@app), old board)
      and not turn.unsubscribes(@app, @service)
      and (old board).header(u32(@app), u32(@service)).handler is not none {
    board.header(u32(@app), u32(@service)).handler is not none
  }

  prove if board.stage(u32(@app), u32(@service)) is :running {
    (old board).stage(u32(@app), u32(@service)) is :running and board.lives_on(u32(@app), old board)
  }

  prove if board.stage(u32(@app), u32(@service)) is :running {
    board.watch(u32(@service)) == (old board).watch(u32(@service))
  }

  prove if board.stage(u32(@app), u32(@service)) is :running {
    board.is_serving(u32(@app), u32(@service))
  }
}

// Whether the story still agrees with the kernel after these turns. Unless the app's life has
// ended, its request still isn't dropped, and it's as sure to be told if it hasn't unsubscribed.
spec fn Story.keeps_what_was_true(
  self,
  earlier: Story,
  turns: [Turn],
  board: Board,
  before: Board,
) -> Bool {
  (@app, @service, @limit) == (earlier.app, earlier.service, earlier.limit)
    and @agrees_with(board)
    and if board.lives_on(u32(@app), before) {
      (if earlier.is_not_dropped(before) { @is_not_dropped(board) })
        and if earlier.is_sure_to_be_told(before)
            and turns.all(turn => not turn.unsubscribes(@app, @service)) {
              @is_sure_to_be_told(board)
            }
    } else {
      board.life(@app) > before.life(@app)
        or (board.life(@app) == before.life(@app) and board.has_crashed(@app))
    }
}

// Whether what has been seen of the request agrees with the stage that the kernel has it at.
spec fn Story.agrees_with(self, board: Board) -> Bool {
  (app, service) = (u32(@app), u32(@service))
  app < 3
    and service < 3
    and 0 <= @starts <= 1
    and 0 <= @callbacks <= 1
    and 0 <= @started_at <= @ticks
    and (if @limit is some(limit) { @started_at <= limit })
    and (if @was_withdrawn { @starts == 0 })
    and (if @ending is some(ending) { @callbacks == 1 and @can_end_as(ending) })
    and match board.stage(app, service) {
      :waiting(request) => @starts == 0
        and @callbacks == 0
        and not @has_canceled
        and not @was_withdrawn
        and @has_left(request.ticks_left)
      :running => @starts == 1
        and @callbacks == 0
        and @has_true_status(board)
        and (@is_overdue() or @has_left(board.watch(service).ticks_left))
      :ended(ending) => @callbacks == 0 and @can_end_as(ending)
      :idle => true
    }
}

spec fn Story.is_of(self, ask: Ask) -> Bool {
  (@app, @service, @limit) == (ask.app, ask.service, ask.limit)
}

// How many callbacks from the service the app has collected, or has in its queue.
spec fn Story.callbacks_so_far(self, board: Board) -> Int {
  @callbacks + board.callbacks(u32(@app)).count(it => it.service == @service)
}

spec fn Story.is_overdue(self) -> Bool { @limit is some(limit) and @ticks > limit }

spec fn Story.has_left(self, ticks_left: u16?) -> Bool {
  if @limit is some(limit) {
    ticks_left is some(left) and left == limit - @ticks
  } else {
    ticks_left is none
  }
}

spec fn Story.can_end_as(self, ending: Ending) -> Bool {
  match ending {
    :completed(_) | :abandoned => @starts == 1
    :canceled => @starts == 0 and @was_withdrawn
    :timed_out => @starts == 0 and @is_overdue()
  }
}

// Whether the service's job is this request's, with the right age and a true reason to stop.
spec fn Story.has_true_status(self, board: Board) -> Bool {
  service = u32(@service)
  board.is_serving(u32(@app), service)
    and board.watch(service).ticks == min(@ticks - @started_at, 4_294_967_295)
    and match board.reason_to_stop(service) {
      none => not @has_canceled and not @is_overdue()
      some(:canceled) => @has_canceled
      some(:timed_out) => @is_overdue()
      some(:app_gone) => false
    }
}

// Whether the request is still waiting, unless there's a reason why not.
spec fn Story.is_not_dropped(self, board: Board) -> Bool {
  board.stage(u32(@app), u32(@service)) is :waiting(_)
    or @starts == 1
    or @has_canceled
    or @is_overdue()
}

// Whether the app is subscribed, and has had its callback unless that's still to come.
spec fn Story.is_sure_to_be_told(self, board: Board) -> Bool {
  header = board.header(u32(@app), u32(@service))
  header.handler is not none and (header.progress is not :idle or @callbacks == 1)
}
