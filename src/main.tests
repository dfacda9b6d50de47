// These tests run the real main on a simulated machine.
import server/scenarios { CommandResult, read_file, remove_file, run_command, write_file }
import ./scenes { publish, refusal, succeed }

fn with_site(paths: [Str], scene: fn()) {
  scenarios.run(main, autostart: false, () => {
    _ = succeed("init site")
    publish(paths)
    scene()
  })
}

test "publish registers each new file once" with scenarios {
  with_site(["a/x"], () => {
    write_file("site/public/b/y", "new")
    expect succeed("publish site") == "publish b/y\npublished 1 dataset\n"
    expect succeed("publish site") == "published 0 datasets\n"
    expect succeed("list site") == "a/x\t2027-03-01\tcurrent\ta/x\nb/y\t2027-03-01\tcurrent\tb/y\n"
    expect succeed("list site b") == "b/y\t2027-03-01\tcurrent\tb/y\n"
    expect run_command("list site c") == refusal("c isn't published")
  })
}

test "one name that can't be published stops them all" with scenarios {
  with_site([], () => {
    write_file("site/public/fine", "")
    write_file("site/public/two\nlines", "")
    expect run_command("publish site").stderr
      .starts_with("oldpaths: two\\x0alines can't be published")
    expect succeed("list site") == ""
  })
}

test "a register is never started over by accident" with scenarios {
  with_site(["a/x"], () => {
    expect run_command("init site") == refusal("site already has a register")

    write_file("site/oldpaths/register.json", "\{")
    expect run_command("publish site").stderr.contains("register.json is damaged")
    expect read_file("site/oldpaths/register.json") == "\{"

    remove_file("site/oldpaths/register.json")
    expect run_command("publish site")
      == refusal("site has no register. For a new site, run oldpaths init")
  })
}

test "a wrong command line and a missing site have their own exit codes" with scenarios {
  with_site([], () => {
    expect run_command("publish").exit_code == 2
    expect run_command("list elsewhere")
      == CommandResult { exit_code: 3, stderr: "oldpaths: elsewhere: no such file or folder\n" }
  })
}
