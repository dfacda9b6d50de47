// Commands that run on one site at the same time.
import server/scenarios { check_concurrent, write_file }
import ./scenes { with_site }

table Rival  | arguments: Str {
  plan       | "apply site plan"
  other_plan | "apply site other"
  publish    | "publish site"
  list       | "list site"
}

test "two commands at once act as if one ran after the other" with scenarios {
  set_time_limit(300s)
  with_site(["a/x"], () => {
    write_file("site/public/y", "new")
    write_file("plan", "move a b")
    write_file("other", "move a/x c")
    check_concurrent("apply site plan", each(Rival.all).arguments, reads: ["list site"])
  })
}
