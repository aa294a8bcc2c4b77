// What the guests do to each other. A scene plays only if its whole cast is in its room at its
// minute, so anything that diverts a guest also cancels whatever they would have done.
import ./hour { Guest, Hour, Secret }
import ./house { Room }
import ./minutes { Minute }

// Scenes of the same minute play in this order. The knight, the letter and the rainbow are each
// revealed just too late to be of use in the same loop.
pub table Scene         | minute: Minute | room: Room | cast: [Guest]      | reveals: Secret? = none {
  pip_tries_colander    | 2              | :kitchen   | [:pip]
  colonel_picks_magnum  | 3              | :cellar    | [:colonel]
  ines_meters_gloom     | 3              | :ballroom  | [:ines]
  odile_ties_dog        | 4              | :terrace   | [:odile, :admiral]
  teddy_loses_ring      | 6              | :garden    | [:teddy]           | :ring
  ines_shoos_pip        | 8              | :ballroom  | [:ines, :pip]
  ines_portrays_pip     | 8              | :ballroom  | [:ines, :pip]
  colonel_funks_it      | 10             | :terrace   | [:colonel, :odile]
  odile_sets_a_time     | 10             | :terrace   | [:colonel, :odile]
  teddy_shoos_pip       | 14             | :garden    | [:teddy, :pip]
  colonel_hides_page    | 16             | :library   | [:colonel, :ines]
  odile_takes_chair     | 17             | :ballroom  | [:odile]
  pip_frees_dog         | 20             | :terrace   | [:pip, :admiral]   | :knight
  dog_smashes_magnum    | 20             | :terrace   | [:admiral]
  dog_naps              | 20             | :terrace   | [:admiral]
  pip_challenges_odile  | 23             | :ballroom  | [:pip, :odile]
  dog_bathes            | 25             | :garden    | [:admiral]
  dog_finds_ring        | 25             | :garden    | [:admiral, :teddy] | :ring
  ines_tries_fridge     | 27             | :kitchen   | [:ines]
  odile_proposes        | 32             | :library   | [:odile, :colonel]
  dog_eyes_sausages     | 34             | :kitchen   | [:admiral]
  teddy_finds_brandy    | 35             | :cellar    | [:teddy]
  ines_opens_curtains   | 36             | :ballroom  | [:ines]
  colonel_comforts_pip  | 38             | :library   | [:colonel, :pip]
  odile_shuts_curtains  | 40             | :ballroom  | [:odile]
  colonel_cuts_roses    | 40             | :garden    | [:colonel, :odile]
  teddy_rehearses       | 41             | :kitchen   | [:teddy]
  colonel_reads_letter  | 42             | :library   | [:colonel]         | :letter
  caramel_softens       | 45             | :ballroom  | []
  dog_hides             | 46             | :ballroom  | [:admiral]
  rainbow_rises         | 47             | :garden    | []                 | :rainbow
  ines_gets_her_shot    | 47             | :garden    | [:ines]
  couple_in_rainbow     | 48             | :garden    | [:ines, :colonel, :odile]
  teddy_sings           | 48             | :cellar    | [:teddy]
  colonel_finds_shards  | 51             | :terrace   | [:colonel]
  colonel_takes_magnum  | 51             | :terrace   | [:colonel]
  colonel_takes_bucket  | 51             | :terrace   | [:colonel]
  magnum_bursts         | 51             | :terrace   | []
  colonel_eyes_tower    | 54             | :ballroom  | [:colonel]
  colonel_shakes_magnum | 54             | :ballroom  | [:colonel]
  bucket_leaks          | 54             | :ballroom  | [:colonel]
}

// Plays this minute's scenes all over the house, and returns them.
pub fn play_scenes(edit hour: Hour) -> List<Scene> {
  var played = List<Scene>()
  for scene in Scene.all {
    if scene.is_due(hour) {
      scene.apply(edit hour)
      played.push(scene)
    }
  }

  played
}

fn Scene.is_due(self, hour: Hour) -> Bool {
  @minute == hour.minute and @cast.all(guest => hour.place_of(guest) == @room) and @has_cause(hour)
}

// What a scene needs besides its cast.
fn Scene.has_cause(self, hour: Hour) -> Bool {
  match self {
    :ines_shoos_pip | :teddy_shoos_pip | :colonel_comforts_pip | :pip_frees_dog =>
      not hour.is_pip_knighted
    :ines_portrays_pip | :pip_challenges_odile => hour.is_pip_knighted
    :teddy_loses_ring => hour.ring is :in_hand
    :dog_finds_ring => hour.dog is :loose and hour.ring is :lost
    :dog_bathes => hour.dog is :loose and hour.ring is not :lost
    :teddy_finds_brandy => hour.is_teddy_ringless()
    :teddy_rehearses => hour.ring is :safe
    :teddy_sings => hour.is_teddy_drunk
    :colonel_funks_it | :colonel_reads_letter => hour.courtship is :unspoken
    :odile_sets_a_time | :odile_proposes => hour.courtship is :hinted
    :dog_smashes_magnum | :dog_eyes_sausages | :dog_hides => hour.dog is :loose
    :dog_naps => hour.dog is :tied
    :odile_shuts_curtains | :caramel_softens => hour.are_curtains_open
    :colonel_finds_shards | :colonel_eyes_tower => hour.magnum is :smashed
    :colonel_takes_magnum | :magnum_bursts => hour.magnum is :in_sun
    :colonel_takes_bucket => hour.magnum is :on_ice
    :colonel_shakes_magnum => hour.magnum is :fetched_warm
    :bucket_leaks => hour.magnum is :fetched_cold
    else => true
  }
}

fn Scene.apply(self, edit hour: Hour) {
  match self {
    :odile_ties_dog => hour.dog = :tied
    :teddy_loses_ring => hour.ring = :lost
    :colonel_funks_it | :odile_sets_a_time => hour.magnum = :in_sun
    :pip_frees_dog => hour.dog = :loose
    :dog_smashes_magnum => hour.magnum = :smashed
    :dog_finds_ring => hour.ring = :safe
    :odile_proposes => hour.courtship = :engaged
    :teddy_finds_brandy => hour.is_teddy_drunk = true
    :ines_opens_curtains => hour.are_curtains_open = true
    :odile_shuts_curtains => hour.are_curtains_open = false
    :caramel_softens => hour.is_caramel_soft = true
    :dog_hides => hour.dog = :under_table
    :colonel_takes_magnum => hour.magnum = :fetched_warm
    :colonel_takes_bucket => hour.magnum = :fetched_cold
    :magnum_bursts => hour.magnum = :burst
    :bucket_leaks => hour.is_floor_wet = true
    else => {}
  }
}
