// Generated plans on generated trees, cut short by faults.
import server/scenarios { read_file, run_command, write_file }
import ./model { Dataset, Lines, Step, expect_rules_hold, with_history, write_plan }
import ./scenes { succeed, visit, is_working_notice }

type History = List<Step> where it.size <= 3

// Runs `scene` with the datasets as they are and as they will be, once the plan is saved in "plan".
fn with_plan_ready(history: History, lines: Lines, scene: fn([Dataset], [Dataset])) {
  with_history(history, before => {
    plan = write_plan(before, lines, history.size, is_fair: true)
    write_file("plan", plan.text)
    scene(before, plan.outcome else panic("a fair plan is allowed"))
  })
}

fn shows(text: Str, dataset: Dataset) -> Bool {
  withdrawal = dataset.withdrawal else return text == dataset.contents
  is_working_notice(text, withdrawal.heading())
}

fn expect_old_paths_work(before: [Dataset], after: [Dataset]) {
  for id, dataset in before {
    for path in dataset.paths {
      expect visit(path) is some(text) and (shows(text, dataset) or shows(text, after[id]))
    }
  }
}

test "old paths work after a fault in any plan, which is applied whole or not at all" (
  history: History,
  lines: Lines,
) with scenarios {
  set_time_limit(300s)
  with_plan_ready(history, lines, (before, after) => {
    register = read_file("site/oldpaths/register.json")
    result = simulate(() => run_command("apply site plan"))
    expect_old_paths_work(before, after)

    expect run_command("repair site").exit_code == 0
    if result.exit_code != 0 and read_file("site/oldpaths/register.json") == register {
      expect_rules_hold(before)
      _ = succeed("apply site plan")
    }

    expect_rules_hold(after)
  })
}
