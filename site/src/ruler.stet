// The labels along the top of the carpet: months from afar, then days, and then single builds.
import time
import ./axis { Axis, steps_per_item }
import ./history { Build }
import ./words { month_name }

pub data Tick { key build: Int, label: Text }

// `room` is the least distance between two labels, in pixels.
table Grain | room: F64 {
  months    | 56.0
  days      | 64.0
  builds    | 110.0
}

pub fn ticks_for(builds: [Build], axis: Axis, width: Int) -> List<Tick> {
  build_width = F64(width * steps_per_item) / F64(axis.length())
  in_view = builds[axis.last_item()].started - builds[axis.first_item()].started
  grain: Grain = if build_width >= Grain.builds.room {
    :builds
  } else if in_view > 24h * 90 {
    :months
  } else {
    :days
  }

  // Labels are thinned out from the very first build, so that they stay put as the view moves.
  var ticks = List<Tick>(), next_free = 0.0, last_label = ""
  for build in 0..=axis.last_item() {
    label = label_for(builds[build], grain)
    x = F64(build) * build_width
    if label != last_label and x >= next_free {
      next_free = x + grain.room
      if axis.share_at(build) >= 0.0 { ticks.push(Tick { build, label }) }
    }

    last_label = label
  }

  ticks
}

fn label_for(build: Build, grain: Grain) -> Text {
  date = time.date(build.started)
  match grain {
    :months if date.month == 1 => "Jan {date.year}"
    :months => month_name(date)
    :days => "{date.day} {month_name(date)}"
    :builds => "{date.day} {month_name(date)} · {build.name}"
  }
}
