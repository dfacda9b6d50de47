// What other people save in the tree while a change is under way.
import file_details
import io
import sim
import system
import server/scenarios { main_host, read_file, remove_file, run_command, write_file }
import ./scenes { apply_with_pause, entries_in, is_on_disk, listing, with_site }

// The file is a draft in the folder that moves, a dataset's new edition, or at the destination.
test "a file that someone saves during a reorganization is never lost" with scenarios {
  with_site(["a/x", "y"], () => {
    write_file("plan", "move a b\nmove y z")
    path = each("a/draft", "y", "z")
    (_, saved) = apply_with_pause(_ => {
      main_host().run_function(() => {
        io.save("site/new", "precious")
        io.rename("site/new", system.any_path("site/public/{path}"))
      })
    })

    _ = run_command("repair site")
    if saved is not none { expect is_on_disk("precious") }
  })
}

// Leaves `count` files that were being uploaded to a/ when a change swapped that folder out.
fn swap_out_upload(count: Int) {
  for number in 0..count {
    write_file("site/oldpaths/exchange/links/a/upload/{number}", "new")
  }
}

test "files that were saved together during a change are rescued together" with scenarios {
  with_site([], () => {
    swap_out_upload(2)
    expect run_command("repair site").exit_code == 0
    swap_out_upload(1)
    expect run_command("repair site").exit_code == 0
    expect listing("oldpaths/rescued") == ["1/a/upload/0", "1/a/upload/1", "2/a/upload/0"]
  })
}

test "a file that was saved at the top of the tree is rescued too" with scenarios {
  with_site([], () => {
    write_file("site/oldpaths/exchange/links/draft", "new")
    expect run_command("repair site").exit_code == 0
    expect listing("oldpaths") == ["register.json", "rescued/1/draft"]
  })
}

test "a file is rescued even if the interrupted change can't be finished without it"
    with scenarios {
  with_site(["x"], () => {
    saved = read_file("site/oldpaths/register.json") else panic("no register")
    write_file("site/oldpaths/pending.json", saved)
    remove_file("site/public/x")
    write_file("site/oldpaths/exchange/links/x", "x")

    result = run_command("repair site")
    expect result.exit_code == 1
    expect result.stderr.starts_with(
      "oldpaths: a file was saved in the tree during a change, and is kept as oldpaths/rescued/1/x\n"
        + "oldpaths: finishing a change that was interrupted\n"
        + "oldpaths: the dataset at x is missing."
    )
  })
}

test "a rescue takes a few file operations for each file, however many there are" with scenarios {
  with_site([], () => {
    count = each(10, 200)
    swap_out_upload(count)
    (result, overran) =
      sim.pause_at_file_operation(300 + 60 * count, 1m, () => run_command("repair site"), _ => true)
    expect result.exit_code == 0 and overran is none
    expect listing("oldpaths/rescued").size == count
  })
}

test "someone's link in a folder that was swapped out is rescued" with scenarios {
  with_site(["a/x"], () => {
    main_host().run_function(() => {
      top = io.Folder.open_to_edit("site")
      top.make_folders("oldpaths/exchange/links/a")
      file_details.make_symlink_below(top, "oldpaths/exchange/links/a/latest", "x")
    })

    expect run_command("repair site").stderr.contains("kept as oldpaths/rescued/1/a/latest")
    expect listing("oldpaths/rescued") == ["1/a/latest -> x"]
  })
}

type Stranger = file | hard_link | symbolic_link | pipe

fn add_stranger(stranger: Stranger, path: Str) {
  main_host().run_function(() => {
    top = io.Folder.open_to_edit("site")
    top.save("upload", "precious")
    match stranger {
      :file => top.save("new", "precious")
      :hard_link => file_details.make_hard_link_in(top, "upload", "new")
      :symbolic_link => file_details.make_symlink_below(top, "new", "x")
      :pipe => file_details.make_pipe("site/new", 0o644)
    }

    destination: Text = "site/public/{path}"
    io.make_folders(system.any_path(destination.cut_last('/').0))
    io.rename("site/new", system.any_path(destination))
  })
}

test "whatever is put at an unpublished path during a change stays, or is kept with a warning"
    with scenarios {
  set_time_limit(300s)
  with_site(["a/x"], () => {
    write_file("plan", "move a b")
    (stranger, path) = (each(Stranger.all), each("a/draft", "a/new/draft", "b/draft"))
    (result, added) = apply_with_pause(_ => add_stranger(stranger, path))
    warnings = result.stderr + run_command("repair site").stderr
    found = entries_in("").map(entry => entry.path).filter(at => at.ends_with("draft"))
    if added is not none {
      expect found is [at] and (at.starts_with("public/") or warnings.contains("kept as {at}\n"))
    }
  })
}
