// Reads the command line, the clock and the files, and leaves the decisions to the other modules.
import cli
import io
import settings
import system
import time { Date }
import zone
import ./cafe {
  Cafe, Tally, has_box, is_count, is_weighed_once, keeps_every_box, keeps_history,
  keeps_other_boxes, keeps_records, keeps_the_past, latest_event, starts_as_typed,
}
import ./finds { FindSize }
import ./game_box { Table, Weighing }
import ./pieces
import ./records
import ./refusal { Refusal }
import ./report
import ./weights { Tolerance, Weight }

// The records are only written by `records.change`, which takes turns and saves all or nothing.
claim never uses files except [files.read, records.change]

// Notices missing pieces from the weights of returned board games. Weights are in grams.
data Options {
  data: cli.File?,  // the records (default: $BOXES_DATA, or else boxes.json)
  command: Command,
}

type Command =
  | add(Add)                           // add a box, with its first hand count
  | weigh(Weigh)                       // record what a box weighs
  | tonight(Tonight)                   // list the boxes to open, and what to look for
  | count(Count)                       // record a hand count of some or all of a box's pieces
  | found(Found)                       // record something that was found on the floor
  | finds                              // list the finds that are waiting for a home
  | clear(find: Int)                   // take a find off that list
  | shelf                              // list the games that are playable
  | show(box: Text)                    // print a box's contents and history
  | revise(box: Text, list: cli.File)  // replace a box's piece list
  | remove(box: Text)                  // forget a box and its history
  | scale(grams: Tolerance?)           // show or set the scale's tolerance

data Add {
  box: Text,
  list: cli.File,           // a CSV file with the columns piece, grams, full and minimum
  exceptions: List<Tally>,  // any piece that doesn't have its full count
  grams: Weight,            // what the box weighs now
}

data Weigh {
  box: Text,
  grams: Weight,
  table: Table?,  // the table that it has just come back from
}

data Tonight {
  top: Top = 5,  // the most boxes to open
}

type Top = Size where it >= 1

data Count {
  box: Text,
  tallies: Tallies,  // how many are in the box as you close it
  grams: Weight?,    // a fresh weight to go by, if you counted every piece
}

data Found {
  what: Text,
  grams: Weight,
  table: Table?,         // the nearest table
  pieces: FindSize = 1,  // how many alike pieces weigh that together
}

type Tallies = List<Tally> where it.size > 0

Options is cli.Cli { command as "COMMAND" }

Add is cli.Cli {
  box as "BOX", list as "PIECES.CSV", exceptions as "PIECE=COUNT", grams as "--grams GRAMS"
}

Weigh is cli.Cli { box as "BOX", grams as "GRAMS", table as "-t --table N" }

Found is cli.Cli {
  what as "WHAT", grams as "GRAMS", table as "-t --table N", pieces as "--pieces N"
}

Count is cli.Cli {
  box as "BOX", tallies as "PIECE=COUNT", grams as "--grams GRAMS"
}

// A café's evening runs past midnight, so a night lasts until 5 in the morning.
fn current_night() -> Date {
  local = zone.local(system.time_zone()).to_local(Clock.now())
  earlier = local.plus(-5h) else panic("the clock is past the year 0")
  earlier.date
}

spec fn is_change(command: Command) -> Bool {
  command is not :tonight(_) | :finds | :shelf | :show(_) | :scale(none)
}

// Only `count` changes what a box is recorded as holding or should weigh, and then just as it was
// typed. `touches_nothing_else` says that `count` and `remove` leave the other boxes alone.
spec fn only_counts_change_records(command: Command, was: Cafe, now: Cafe) -> Bool {
  match command {
    :count(count) => is_count(was, now, count.box, count.tallies, count.grams)
    :remove(_) => true
    else => keeps_records(was, now)
  }
}

// Only `remove` and `clear` forget anything, and then just the box or the find that they name.
spec fn loses_nothing(command: Command, was: Cafe, now: Cafe) -> Bool {
  (command is :remove(_) or keeps_the_past(was, now)) and every find in was.finds {
    now.finds.has(find) or (command is :clear(number) and number == find.number)
  }
}

// A command only touches what it's about. A wider tolerance, an extra weighing or a lower minimum
// would each hide a loss without changing any box's recorded contents.
spec fn touches_nothing_else(command: Command, was: Cafe, now: Cafe) -> Bool {
  (command is :scale(_) or now.tolerance == was.tolerance)
    and (command is :found(_) | :clear(_) or now.finds == was.finds)
    and (command is :add(_) or every key, _ in now.boxes { was.boxes.has(key) })
    and match command {
      :weigh(weigh) =>
        keeps_other_boxes(was, now, weigh.box) and is_weighed_once(was, now, weigh.box)
      :count(count) => keeps_other_boxes(was, now, count.box)
      :revise(box, _) => keeps_other_boxes(was, now, box) and keeps_history(was, now, box)
      :remove(box) => keeps_other_boxes(was, now, box)
      else => keeps_every_box(was, now)
    }
}

spec fn is_entered(command: Command, now: Cafe) -> Bool {
  match command {
    :add(add) => any _, box in now.boxes {
      starts_as_typed(box, add.box, add.exceptions, add.grams)
    }
    :scale(some(tolerance)) => now.tolerance == tolerance
    :weigh(weigh) => latest_event(now, weigh.box) is some(:weighed(latest))
      and (latest.grams, latest.table) == (weigh.grams, weigh.table)
    :found(found) => now.finds.last() is some(find)
      and (find.grams, find.table, find.pieces) == (found.grams, found.table, found.pieces)
    :remove(box) => not has_box(now, box)
    else => true
  }
}

// Returns what to print.
fn run(options: Options) -> Text {
  // Whatever is saved differs from what was read only as the command allows.
  claim before records.encode(now) {
    last records.open returned was
      and only_counts_change_records(options.command, was, now)
      and loses_nothing(options.command, was, now)
      and touches_nothing_else(options.command, was, now)
      and is_entered(options.command, now)
  }

  // A command that reports a change has saved it.
  claim if succeeds and is_change(options.command) {
    records.encode returned _ and io.update returned _
  }

  path: Path = options.data?.path() else settings.path("BOXES_DATA") else "boxes.json"
  night = current_night()
  match options.command {
    :add(add) => {
      list = pieces.parse_list(io.read_text(add.list.path()))
      records.change(path, :start, (edit cafe) => {
        cafe.add(add.box, list, add.exceptions, add.grams, night)
        report.box_line(cafe.box(add.box), cafe.tolerance)
      })
    }
    :weigh(weigh) => records.change(path, :refuse, (edit cafe) => {
      weighing = Weighing { night, table: weigh.table, grams: weigh.grams }
      cafe.weigh(weigh.box, weighing)
      report.weighed(cafe.box(weigh.box), weighing, cafe.tolerance)
    })
    :tonight(tonight) => report.tonight(records.load(path), tonight.top)
    :count(count) => records.change(path, :refuse, (edit cafe) => {
      cafe.count(count.box, count.tallies, count.grams, night)
      report.box_line(cafe.box(count.box), cafe.tolerance)
    })
    :found(found) => records.change(path, :refuse, (edit cafe) => {
      find = cafe.add_find(found.what, found.grams, found.table, night, found.pieces)
      "{report.find_line(find)}.\n"
    })
    :finds => report.finds(records.load(path))
    :clear(number) => records.change(path, :refuse, (edit cafe) => {
      "Find {number} ({cafe.clear_find(number).what}) is off the list.\n"
    })
    :shelf => report.shelf(records.load(path))
    :show(box) => {
      cafe = records.load(path)
      report.history(cafe.box(box), cafe.tolerance)
    }
    :revise(box, file) => {
      list = pieces.parse_list(io.read_text(file.path()))
      records.change(path, :refuse, (edit cafe) => {
        cafe.revise(box, list)
        report.box_line(cafe.box(box), cafe.tolerance)
      })
    }
    :remove(box) => records.change(path, :refuse, (edit cafe) => {
      message = "{cafe.box(box).name} is removed.\n"
      cafe.remove(box)
      message
    })
    :scale(none) => report.scale(records.load(path))
    :scale(some(tolerance)) => records.change(path, :start, (edit cafe) => {
      cafe.set_tolerance(tolerance)
      report.scale(cafe)
    })
  }
}

fn main() -> u8 {
  options = cli.read<Options>("boxes") catch e { return cli.report(e) }
  output = run(options) catch e {
    return match e {
      Refusal(refusal) => io.report(1, "boxes: {system.unquoted_line(refusal.message)}")
      else => io.report(1, "boxes: {e}")
    }
  }

  io.write_stdout(output) catch e {
    return io.report(3, "boxes: that was done, but the output was lost: {e}")
  }

  0
}
