// A project is held while a long change to it is under way. These test who else that may reach.
import keys { FakeKeys }
import tasks
import server/scenarios { wait }
import ./labs { Lab, hold_quietly, is_busy, time_of }
import ./scenes { with_server }

with scenarios, Keys, KeyChecks = FakeKeys.with_keys([("DATABASE_URL", "".bytes)])

// ## Writes that wait too long

test "observations that wait behind a change of seasons are refused, and aren't saved later" {
  with_server(() => {
    lab = Lab()
    _ = tasks.map_index(3, i => match i {
      0 => hold_quietly(45s)
      1 => {
        wait(1s)
        expect lab.send(:choose_seasons) == 204
      }
      else => {
        wait(2s)
        expect time_of(() => expect is_busy(scenes.observe(lab.owner, lab.project, [9, 22, 41])))
          < 31s
      }
    })

    expect lab.owner.get("{lab.project}/observations").int_at("items.0.samples") == 1
  })
}
