// The places that Nana loved, and all that the page says about them.
import ./rules/dive { Dive }
import ./rules/places { Place, memory_work }
import ./rules/wonders { Wonder }

pub table title_of(place: Place) -> Str {
  :garden   => "The Kitchen Garden"
  :chapel   => "The Kelp Chapel"
  :wreck    => "The Marigold"
  :lanterns => "The Lantern Room"
  :doorstep => "The Whales’ Doorstep"
}

// What Nana pencilled beside each place on her chart.
pub table chart_note(place: Place) -> Str {
  :garden   => "Start where I started you. Mind the teapot."
  :chapel   => "Through the tall kelp to the bell. Somebody will have left a net."
  :wreck    => "Your grandfather’s boat. Wipe your feet."
  :lanterns => "It gets dark before it gets bright. Keep going."
  :doorstep => "As far as I ever went. Bring a white stone."
}

pub fn memory_of(place: Place) -> [Str; 3] {
  match place {
    :garden => [
      "I was six, and wouldn’t put my face in. So Nana dropped her best teapot over the side.",
      "“Well,” she said, “somebody will have to go and see about the tea.”",
      "We never brought it up. Every summer we swam down, and she poured.",
    ]
    :chapel => [
      "A storm took the chapel bell, and Nana said it had only moved somewhere quieter.",
      "She laid my palm on it and knocked. I didn’t hear a thing. I felt it in my ribs.",
      "“There,” she told me in the boat. “Now you’ve been to church.”",
    ]
    :wreck => [
      "The Marigold went down before I was born, and Grandad with her.",
      "Each spring Nana swam here with a scrubbing brush, and cleaned the name on the bow.",
      "I asked if it made her sad. “Yes,” she said. “And look who’s moved in.”",
    ]
    :lanterns => [
      "At fifteen I was angry with everything. Nana took me down where there’s no talking.",
      "In the dark she waved her arm, and the whole cave lit up behind it.",
      "She wrote my name in sparks. It lasted as long as it took to read.",
    ]
    :doorstep => [
      "She left one white stone here for each year that the whales came back. Sixty-one.",
      "Last autumn she hadn’t the breath for the stairs. “You’ll have to lend me yours,” she said.",
      "Sixty-two, Nana. They came back.",
    ]
  }
}

// The line of the memory that she has reached, if it has begun.
pub fn memory_line(dive: Dive) -> Text? {
  if dive.recalled == 0 { return none }
  lines = memory_of(dive.place)
  lines[(dive.recalled - 1) * lines.size / memory_work]
}

pub table name_of(wonder: Wonder) -> Str {
  :seahorse   => "A seahorse"
  :first_song => "One long note"
  :crab       => "A red crab"
  :pufferfish => "A pufferfish"
  :hymn       => "A slow hymn"
  :turtle     => "An old turtle"
  :sardines   => "A wheel of sardines"
  :duet       => "A duet"
  :eel        => "A ribbon eel"
  :octopus    => "An octopus"
  :nautilus   => "A nautilus"
  :squid      => "A firefly squid"
  :lullaby    => "A lullaby"
  :jellyfish  => "A moon jelly"
  :sunfish    => "A sunfish"
  :manta      => "A manta ray"
  :answer     => "The whole choir"
  :angler     => "An anglerfish"
}

pub table remark_on(wonder: Wonder) -> Str {
  :seahorse   => "Nana always bowed to them, in case they were somebody."
  :first_song => "A whale, miles off. Nana used to hum it over the washing-up."
  :crab       => "The head gardener, she called him. He has never approved of us."
  :pufferfish => "Holding his breath too, and making more fuss about it."
  :hymn       => "The whales take all morning over a single verse."
  :turtle     => "Nana cut her out of a net once. She still has the notch in her shell."
  :sardines   => "Grandad chased them for twenty years. They’ve come to see how he is."
  :duet       => "One whale calls, and leaves a gap just the size of the other."
  :eel        => "The very blue of the ribbon on Nana’s wedding hat."
  :octopus    => "She has the ship’s spoons now, and counts them nightly."
  :nautilus   => "It keeps every room that it has ever lived in."
  :squid      => "All its windows lit, like the night ferry going home."
  :lullaby    => "A mother and her calf. The calf keeps getting the ending wrong."
  :jellyfish  => "No heart at all, Nana said, and look how well it beats."
  :sunfish    => "Half a fish, by the look of it, and perfectly content."
  :manta      => "Like Nana shaking out the good tablecloth."
  :answer     => "Every whale at once, and in the middle of it, the note that Nana hummed."
  :angler     => "Up from the deep. Somebody has left the porch light on."
}
