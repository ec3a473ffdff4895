// The places that Nana loved, and all that the page says about them.
import ./rules/byways { Keepsake }
import ./rules/dive { Dive }
import ./rules/places { Place, memory_work }
import ./rules/wonders { Wonder }

pub table title_of(place: Place) -> Str {
  :garden   => "The Kitchen Garden"
  :chapel   => "The Kelp Chapel"
  :wreck    => "The Marigold"
  :lanterns => "The Lantern Room"
  :doorstep => "The Whales’ Doorstep"
}

// What Nana pencilled beside each place on her chart.
pub table chart_note(place: Place) -> Str {
  :garden   => "Start where I started you. Mind the teapot."
  :chapel   => "Through the tall kelp to the bell. Somebody will have left a net."
  :wreck    => "Your grandfather’s boat. Wipe your feet."
  :lanterns => "It gets dark before it gets bright. Keep going."
  :doorstep => "As far as I ever went. Bring a white stone."
}

pub fn memory_of(place: Place) -> [Str; 3] {
  match place {
    :garden => [
      "I was six, and wouldn’t put my face in. So Nana dropped her best teapot over the side.",
      "“Well,” she said, “somebody will have to go and see about the tea.”",
      "We never brought it up. Every summer we swam down, and she poured.",
    ]
    :chapel => [
      "A storm took the chapel bell, and Nana said it had only moved somewhere quieter.",
      "She laid my palm on it and knocked. I didn’t hear a thing. I felt it in my ribs.",
      "“There,” she told me in the boat. “Now you’ve been to church.”",
    ]
    :wreck => [
      "The Marigold went down before I was born, and Grandad with her.",
      "Each spring Nana swam here with a scrubbing brush, and cleaned the name on the bow.",
      "I asked if it made her sad. “Yes,” she said. “And look who’s moved in.”",
    ]
    :lanterns => [
      "At fifteen I was angry with everything. Nana took me down where there’s no talking.",
      "In the dark she waved her arm, and the whole cave lit up behind it.",
      "She wrote my name in sparks. It lasted as long as it took to read.",
    ]
    :doorstep => [
      "She left one white stone here for each year that the whales came back. Sixty-one.",
      "Last autumn she hadn’t the breath for the stairs. “You’ll have to lend me yours,” she said.",
      "Sixty-two, Nana. They came back.",
    ]
  }
}

// The line of the memory that she has reached, if it has begun.
pub fn memory_line(dive: Dive) -> Text? {
  if dive.recalled == 0 { return none }
  lines = memory_of(dive.place)
  lines[(dive.recalled - 1) * lines.size / memory_work]
}

pub table name_of(wonder: Wonder) -> Str {
  :seahorse   => "A seahorse"
  :first_song => "One long note"
  :crab       => "A red crab"
  :pufferfish => "A pufferfish"
  :hymn       => "A slow hymn"
  :turtle     => "An old turtle"
  :sardines   => "A wheel of sardines"
  :duet       => "A duet"
  :eel        => "A ribbon eel"
  :octopus    => "An octopus"
  :nautilus   => "A nautilus"
  :squid      => "A firefly squid"
  :lullaby    => "A lullaby"
  :jellyfish  => "A moon jelly"
  :sunfish    => "A sunfish"
  :manta      => "A manta ray"
  :answer     => "The whole choir"
  :angler     => "An anglerfish"
}

pub table remark_on(wonder: Wonder) -> Str {
  :seahorse   => "Nana always bowed to them, in case they were somebody."
  :first_song => "A whale, miles off. Nana used to hum it over the washing-up."
  :crab       => "The head gardener, she called him. He has never approved of us."
  :pufferfish => "Holding his breath too, and making more fuss about it."
  :hymn       => "The whales take all morning over a single verse."
  :turtle     => "Nana cut her out of a net once. She still has the notch in her shell."
  :sardines   => "Grandad chased them for twenty years. They’ve come to see how he is."
  :duet       => "One whale calls, and leaves a gap just the size of the other."
  :eel        => "The very blue of the ribbon on Nana’s wedding hat."
  :octopus    => "She has the ship’s spoons now, and counts them nightly."
  :nautilus   => "It keeps every room that it has ever lived in."
  :squid      => "All its windows lit, like the night ferry going home."
  :lullaby    => "A mother and her calf. The calf keeps getting the ending wrong."
  :jellyfish  => "No heart at all, Nana said, and look how well it beats."
  :sunfish    => "Half a fish, by the look of it, and perfectly content."
  :manta      => "Like Nana shaking out the good tablecloth."
  :answer     => "Every whale at once, and in the middle of it, the note that Nana hummed."
  :angler     => "Up from the deep. Somebody has left the porch light on."
}

pub table byway_to(keepsake: Keepsake) -> Str {
  :goggles     => "Potting Shed"
  :whistle     => "Rhubarb Walk"
  :glass       => "Cloister"
  :tuning_fork => "Organ Loft"
  :compass     => "Wheelhouse"
  :mouth_organ => "Herring Hold"
  :jam_jar     => "Glow-worm Lane"
  :music_box   => "Crystal Pantry"
  :door_key    => "Back Porch"
  :conch       => "Hall of Ribs"
}

pub table keepsake_name(keepsake: Keepsake) -> Str {
  :goggles     => "My first goggles"
  :whistle     => "The kettle’s whistle"
  :glass       => "A pane of blue glass"
  :tuning_fork => "A tuning fork"
  :compass     => "Grandad’s compass"
  :mouth_organ => "A mouth organ"
  :jam_jar     => "A jar of sparks"
  :music_box   => "A music box"
  :door_key    => "Her door key"
  :conch       => "A pink conch"
}

// A small phone's caption has room for three lines of this.
pub table keepsake_story(keepsake: Keepsake) -> Str {
  :goggles     => "I threw them overboard in a temper. She went down that evening, and put them by until I’d want them."
  :whistle     => "It called us up from the beach all summer. She said it had flown off. It had only come to be near the teapot."
  :glass       => "From the chapel window. On wet Sundays she held it to my eye, and the whole kitchen went under the sea."
  :tuning_fork => "The choir asked her just to move her lips. So she took their A, and sang to the whales instead."
  :compass     => "It never did point north. She worked out, years after, that it points at her kitchen door."
  :mouth_organ => "He knew one tune, and played it coming into harbour. It’s the one that she hummed me to sleep with."
  :jam_jar     => "The night I wouldn’t speak to her, it was outside my door. In the morning, neither of us mentioned it."
  :music_box   => "I slammed the lid and broke one tooth. She never had it mended. She liked to sing that note herself."
  :door_key    => "She never locked the house in her life. The label has my name on it, in the shaky writing of last spring."
  :conch       => "Other shells have the sea in them. She breathed into this one every year, so that it would have her."
}

// The logbook's last page.
pub const letter: List<Text> = [
  "My dear girl,",
  "So you took the long way. I hoped you would. Anybody can get to a place, but I have only ever found things by turning off before I got there.",
  "They aren’t worth anything, as you’ll have noticed. I tied them tight so that you’d have to stop, and use your hands, and look, and listen. That was the present. The rest is just what I tied it to.",
  "You will never have breath enough for everything. I never had. Spend it anyway, and come up for more.",
  "Now hide something of your own, and give Button a herring from me.",
  "All my love, Nana",
]
