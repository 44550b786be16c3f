// The steps from the timelines that `judge` reads to the scenes that its claims are about.
part of verdict

proof fn timelines_hide_nothing(normal: Baseline, seen: Observation, time: Duration) {
  require every feature, _ in normal.habits { seen.timelines.has(feature) }
  require every feature, spans in seen.timelines { normal.habit(feature).holds_from(spans, time) }
  claim seen.is_normal_from(normal, time)

  prove every feature: Feature {
    normal.habit(feature).holds_from(census.looks(seen.scenes, feature), time)
  } by {
    if seen.timelines.has(feature) {
      habit.merging_hides_nothing(normal.habit(feature), census.looks(seen.scenes, feature), time)
    }
  }
}

proof fn normal_is_harmless(normal: Baseline, seen: Observation, time: Duration) {
  require seen.is_normal_from(normal, time)
  claim seen.keeps_floors_after(normal, time)
  claim seen.ends_without_strangers(normal)

  prove every feature, usually in normal.habits {
    every scene in seen.scenes {
      scene.last <= time or census.count_in(scene, feature) >= usually.bounds.floor
    }
  } by {
    census.looks_are_in_order(seen.scenes, feature)
  }

  prove every feature: Feature {
    normal.habits.has(feature) or every start in 0..seen.scenes.size {
      seen.scenes[seen.scenes.size - 1].last - seen.scenes[start].first <= 250ms
        or any at in start..seen.scenes.size { census.count_in(seen.scenes[at], feature) == 0 }
    }
  } by {
    spec looks = census.looks(seen.scenes, feature)
    if not normal.habits.has(feature) {
      // A stranger's stay is a peak above 0, where there was none undisturbed.
      prove normal.habit(feature).long_peaks_end_by(looks, 0, time)
      prove every start in 0..looks.size {
        not habit.Stretch { start, end: looks.size }.is_long_stay(
          looks,
          habit.Bounds { floor: 1 },
          0s,
        )
      }
    }
  }
}
