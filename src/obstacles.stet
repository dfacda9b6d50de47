// What in the tree can stop a change, and how a refusal words it.

// A dataset that's `missing_midway` can't be withdrawn yet, since that would be another change.
pub type Obstacle = missing(path: Text) | missing_midway(path: Text) | in_the_way(path: Text)
pub data Blocked { obstacles: List<Obstacle> }

pub Obstacle is Shown {
  fn text(self) -> Text {
    match self {
      :missing(path) => "the dataset at {path} is missing. Put it back, or withdraw it"
      :missing_midway(path) =>
        "the dataset at {path} is missing. Put it back. If it's lost, put an "
          + "empty file there, run oldpaths repair, and then withdraw it"
      :in_the_way(path) => "{path} is in the way, and isn't what was published there"
    }
  }
}
