import file_details
import server/scenarios { run_command, write_file }
import ./scenes { by_hand, listing, refusal, succeed, with_site }

test "only the three exact names count, at any depth" {
  (folder, name) = (each("", "a/", "a/b/"), each(".DS_Store", "Thumbs.db", "desktop.ini"))
  expect has_name(folder + name)
  expect not has_name(folder + each("old.{name}", "{name}~", "{name}/x", name.upper_ascii()))
  expect not has_name(each("", "thumbs.db", "._.DS_Store", ".htaccess"))
}

// Each file holds its own path.
fn drop(paths: [Str]) {
  for path in paths { write_file("site/public/{path}", path) }
}

// The ticket's tree, once it's published.
fn with_office(scene: fn()) {
  with_site([], () => {
    drop([
      "desktop.ini", "health/.DS_Store", "health/flu.csv", "health/vets/Thumbs.db",
      "health/vets/herds.csv", "health/photos/Thumbs.db", "tax/.htaccess",
      "tax/desktop.ini/2019.csv", "tax/old.Thumbs.db", "tax/thumbs.db",
    ])

    expect succeed("publish site")
      == "publish health/flu.csv\npublish health/vets/herds.csv\npublish tax/.htaccess\n"
        + "publish tax/desktop.ini/2019.csv\npublish tax/old.Thumbs.db\npublish tax/thumbs.db\n"
        + "published 6 datasets\n"
    scene()
  })
}

test "publish and audit pass over litter, and leave it where it is" with scenarios {
  with_office(() => {
    expect succeed("audit site") == "tried 6 paths of 6 datasets, and all of them work\n"
    expect run_command("where site health/.DS_Store") == refusal("health/.DS_Store isn't published")
    expect listing().size == 10
  })
}

test "litter at a path that couldn't be published doesn't stop publish" with scenarios {
  with_site([], () => {
    drop(["two\nlines/.DS_Store"])
    expect succeed("publish site") == "published 0 datasets\n"
  })
}

test "the audit lists a link or a pipe that has one of the names" with scenarios {
  with_site(["x"], () => {
    by_hand(tree => {
      file_details.make_symlink_below(tree, "Thumbs.db", "x")
      file_details.make_pipe("site/public/desktop.ini", 0o644)
    })

    expect succeed("audit site")
      == "unregistered Thumbs.db\nunregistered desktop.ini\n"
        + "tried 1 path of 1 dataset, and all of them work\n"
  })
}
