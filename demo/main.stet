// Runs a simulated elevator, and prints all that its machines do.
//
//     elevator [--real-time]

import statecharts { EventPool, Member, Pace, Report }
import ./controller { Controller }
import ./door { Door }
import ./drive { Drive }
import ./events { Event, floor_count }
import ./panel { Panel }
import ./people { People, Script }

locked port Lift = statecharts.Hub<Event>

// Only the panel gets presses. Its queue has room for their whole pool, and for arrivals as well.
// A resume is as urgent as a halt, or a later halt could pass it and then be undone by it.
const members: List<Member<Event>> = [
  Member { name: :people, queue_size: 1 },
  Member { name: :panel, queue_size: 12, subscribes: [:press, :arrived] },
  Member { name: :controller, queue_size: 8, subscribes: [:arrived] },
  Member { name: :drive, queue_size: 12, subscribes: [:halt, :resume], urgent: [:halt, :resume] },
  Member { name: :door, queue_size: 12, subscribes: [:obstructed], urgent: [:obstructed] },
]

// Presses have a pool to themselves, so however busy the buttons are, there are still events for
// safety and for the machines' own use. There's at most one call for each lamp, and one more for
// the floor that's being served.
const pools: List<EventPool<Event>> = [
  EventPool { size: 8, signals: [:press] },
  EventPool { size: 8, signals: [:obstructed, :halt, :resume] },
  EventPool { size: floor_count + 1, signals: [:call] },
  EventPool { size: 4, signals: [:go, :arrived, :open, :closed] },
]

const morning: List<(Duration, Event)> = [
  (1s, :press(2)),
  (2s, :press(3)),
  (2.5s, :press(1)),
  (4s, :press(3)),
  (9.5s, :obstructed),
  (22.5s, :halt),
  (25s, :resume),
]

fn main() -> u8 {
  pace: Pace = match Env.args() {
    [] => :simulated
    [flag] if flag == "--real-time" => :real_time
    else => {
      Log.line("usage: elevator [--real-time]")
      return 2
    }
  }

  with Lift = statecharts.new_hub(members, pools, pace) {
    report = operate(morning, line => {
      Console.print(line)
      _ = Stdout.flush()  // Each thread has its own buffer, so lines could otherwise change places.
    })

    Console.print("Events left over: {report.discarded}. Not in a pool: {Lift.events_in_use()}.")
  }

  0
}

fn operate(script: Script, print: concurrent fn(Str)) -> Report {
  statecharts.run(
    Lift,
    () => {},
    part => match part {
      :people => {
        var crowd = People {}
        _ = statecharts.serve_traced(Lift, part, people.chart(script), edit crowd, print)
      }
      :panel => {
        var lamps = Panel {}
        _ = statecharts.serve_traced(Lift, part, panel.chart, edit lamps, print)
      }
      :controller => {
        var dispatch = Controller {}
        _ = statecharts.serve_traced(Lift, part, controller.chart, edit dispatch, print)
      }
      :drive => {
        var car = Drive {}
        _ = statecharts.serve_traced(Lift, part, drive.chart, edit car, print)
      }
      :door => {
        var leaves = Door {}
        _ = statecharts.serve_traced(Lift, part, door.chart, edit leaves, print)
      }
    },
  )
}
