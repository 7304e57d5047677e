// What the town's log says about each event, and each thing that the player does.
import ./town { CrewRefusal, Event, Town }
import ./words { crew_names }
import ./workshop { Job }

pub type Tone = routine | notable | warning | celebration

pub data Entry { hour: Size, tone: Tone, text: Text }

// What the player did, or tried to do.
pub type Action =
  | began(map: u32)
  | crew_refused(CrewRefusal)
  | set_auto_crews(is_on: Bool)
  | ordered(Job)
  | cancelled(Job)

pub fn Entry.of_action(action: Action, town: Town) -> Entry {
  claim result.tone is not :celebration

  (tone, text) = describe_action(action)
  Entry { hour: town.hour, tone, text }
}

fn describe_action(action: Action) -> (Tone, Text) {
  match action {
    :began(map) => (:notable, "Map {map}. We head west, with the dawn at our backs.")
    :crew_refused(:no_crew_home) => (:warning, "Every crew is already out.")
    :crew_refused(:not_enough_power) => (:warning, "There isn't enough power to charge a rover.")
    :crew_refused(:track_complete) => (:warning, "The track is complete. The crews can rest.")
    :set_auto_crews(true) => (:routine, "Auto crews on.")
    :set_auto_crews(false) => (:routine, "Auto crews off.")
    :ordered(job) => (:routine, "Ordered: {job.title}, for {job.price} t.")
    :cancelled(job) => (:routine, "Cancelled: {job.title}, {job.price} t back.")
  }
}

// `town` is as the event left it.
pub fn Entry.of(event: Event, town: Town) -> Entry {
  claim (result.tone is :celebration) == event.is_feat()

  (tone, text) = describe_event(event, town)
  Entry { hour: town.hour, tone, text }
}

fn describe_event(event: Event, town: Town) -> (Tone, Text) {
  match event {
    :saw(:sunrise) => (:routine, "Sunrise. The panels wake.")
    :saw(:sunset) if town.sky().is_in_shadow() => (:routine, "A crater rim hides the sun.")
    :saw(:sunset) => (:routine, "We have outrun the sun.")
    :saw(:backward_sunset) => (:notable, "The sun has set where it rose! Wait for it...")
    :saw(:double_sunrise) => (:celebration, "★ DOUBLE SUNRISE! {festival(town.double_sunrises)} ★")
    :sun_reversed => (:notable, "The sun halts in the sky, and starts to back up.")
    :sun_resumed => (:notable, "The sun halts again, and turns forward.")
    :crew_set_out(crew) => (:routine, "{crew_names[crew]}'s crew sets out.")
    :crew_turned(crew) => (:routine, "{crew_names[crew]}'s crew turns for home.")
    :crew_home(crew) => (:notable, "{crew_names[crew]}'s crew is home, and ready to go again.")
    :arrived(mine) => (:routine, "Drills down at {town.mines[mine].lode.name}.")
    :stop_ended(mine) => {
      site = town.mines[mine]
      (:routine, "The stop at {site.lode.name} ends, with {site.tonnes_left} t left in the lode.")
    }
    :out_of_track => (:warning, "Brakes on! This is the end of the finished track.")
    :out_of_ore => (:warning, "There isn't enough ore for the next section.")
    :harmed(:overheating) => (:warning, "Overheating! The hull is warping. Get into the dark.")
    :harmed(:blackout) => (:warning, "Blackout! The hull is freezing. We need the sun.")
    :finished(job) => (:notable, "Finished: {job.title}.")
    :ended(:circled) => (:celebration, "★ Our own first rails! We have circled Mercury. ★")
    :ended(:wrecked) => (:warning, "The hull has failed. Everyone takes to the rovers.")
  }
}

table festival(double_sunrises: Size) -> Str {
  1    => "Bells, and breakfast twice over."
  else => "Again! We dance until third breakfast."
}
