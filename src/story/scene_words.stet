import ../scenes { Scene }
import ./words { Words }

pub table scene_words(scene: Scene) -> Words {
  :pip_tries_colander    => Words(
    "Pip trying on your colander",
    """
      Pip, the flower girl, has dumped her petals in the sink. She lowers your best colander onto
      her head, studies herself in the side of the kettle, and gives one grave nod.
      """,
  )

  :colonel_picks_magnum  => Words(
    "the Colonel choosing his magnum",
    """
      The bride's grandfather is inspecting the wine racks as if they had turned out late for
      parade. He is wearing a saber. "You," the Colonel tells the largest magnum of champagne, "have
      volunteered."
      """,
  )

  :ines_meters_gloom     => Words(
    "Ines despairing of the light",
    """
      Ines, the photographer, holds her light meter up to your tower, reads it, and shakes it. "I
      was promised a wedding," she says, "and I have been given a mine."
      """,
  )

  :odile_ties_dog        => Words(
    "Odile tying up Admiral",
    """
      Odile, the groom's great-aunt, hitches her basset hound to the railing with a bow that a child
      could undo. "Stay, Admiral. There is pastry indoors, and we both know what you are."
      """,
  )

  :teddy_loses_ring      => Words(
    "Teddy losing the ring",
    """
      Teddy, the best man, is practicing a flourish. The wedding ring goes up, flashing, and he
      holds out his hand for it. He goes on holding it out. Behind him, where only you are looking,
      the fountain says plip.
      """,
  )

  :ines_shoos_pip        => Words(
    "Ines shooing Pip",
    """
      Pip asks whether the tower has any enemies. "Take that thing off your head and try to look
      like a flower," says Ines. Pip looks like a thistle.
      """,
  )

  :ines_portrays_pip     => Words(
    "Ines photographing the sentry",
    """
      Ines opens her mouth to move Pip along, and meets the stare of a sentry. She sinks to one knee
      and takes the child's portrait instead, from below, as one does with monuments.
      """,
  )

  :colonel_funks_it      => Words(
    "the Colonel managing only the weather",
    """
      The Colonel stands his magnum on the railing, in full sun, so as to have both hands free.
      "Odile," he says. "For some time now I have felt." She waits. "That it might rain," says the
      Colonel. There is not a cloud in the sky.
      """,
  )

  :odile_sets_a_time     => Words(
    "Odile naming a time and place",
    """
      The Colonel stands his magnum on the railing, in full sun. "Odile," he says. "For some time
      now I have felt." "Yes, Aubrey, so I gather. The library, at half past. I should like to
      compose myself first." He salutes, for lack of any other idea.
      """,
  )

  :teddy_shoos_pip       => Words(
    "Teddy shooing Pip",
    """
      Pip asks Teddy whether he is in distress, and if so whether he'd like rescuing. He tells her
      to run along and play. She looks up at the terrace, where somebody else is plainly being held
      against his will.
      """,
  )

  :colonel_hides_page    => Words(
    "the Colonel hiding a page from Ines",
    """
      Ines tries the light at the library desk, where the Colonel is writing. He throws himself
      across the page as if it were a grenade. "Laundry list," he says. It runs to four sheets, and
      he has been crying.
      """,
  )

  :odile_takes_chair     => Words(
    "Odile claiming the armchair",
    """
      Odile tries three chairs and settles in the one facing the curtains, where the shade is
      deepest. She has not been touched by direct sunlight since 1974.
      """,
  )

  :pip_frees_dog         => Words(
    "Pip freeing Admiral",
    """
      Pip kneels and lifts one of Admiral's ears. "I'm not really a flower girl," she whispers into
      it. "I'm a knight. Only nobody will give me a quest, so I've had to think of one." She pulls
      the bow undone. "Prisoner, you are free."
      """,
  )

  :dog_smashes_magnum    => Words(
    "his lead smashing the magnum",
    """
      Admiral sets off like a sofa going down a staircase. His lead whips along the railing and
      collects the Colonel's magnum, which bursts on the flagstones.
      """,
  )

  :dog_naps              => Words(
    "Admiral napping, unrescued",
    """
      Nobody rescues Admiral. He walks to the end of his lead, finds that it is still there, and
      pours himself onto the flagstones for a nap.
      """,
  )

  :pip_challenges_odile  => Words(
    "Pip challenging Odile",
    """
      "Friend or foe?" Pip asks Odile, from behind a leveled spoon. Odile gives it honest thought.
      "Aunt," she says, and is allowed to remain.
      """,
  )

  :dog_bathes            => Words(
    "Admiral wallowing in the fountain",
    """
      Admiral heaves himself into the fountain and digs, flinging out weed, gravel and eleven pence.
      There is nothing else down there to find.
      """,
  )

  :dog_finds_ring        => Words(
    "Admiral digging the ring out of the fountain",
    """
      Admiral heaves himself into the fountain and digs, flinging out weed, gravel and one wedding
      ring, which hits Teddy on the forehead. Teddy kisses the ring, and then the dog.
      """,
  )

  :ines_tries_fridge     => Words(
    "Ines metering the refrigerator",
    """
      Ines opens your refrigerator and takes a reading. "The best light in the house," she says
      bitterly. "One thing with color in it, that's all I ask. If I don't find one soon, those
      ballroom curtains are coming open."
      """,
  )

  :odile_proposes        => Words(
    "Odile proposing",
    """
      Odile holds out her hand for the letter, reads all four pages, and corrects a comma.
      "Forty-one years, Aubrey. We might have had a boat by now. Will you marry me, or shall I wait
      for it in writing?" The Colonel is understood to surrender.
      """,
  )

  :dog_eyes_sausages     => Words(
    "Admiral worshiping the sausages",
    """
      Admiral sits down, dripping, beneath the platter of sausages, and gazes up like a pilgrim.
      They are two feet beyond his reach. He would clearly follow one anywhere.
      """,
  )

  :teddy_finds_brandy    => Words(
    "Teddy finding the plum brandy",
    """
      Teddy has come down here to work out how to tell his best friend that there is no ring. He
      tries it on a barrel. Then he notices the plum brandy, and wonders if it might come out better
      after a small one. He has a large one, and
      begins to sway.
      """,
  )

  :ines_opens_curtains   => Words(
    "Ines opening the curtains",
    """
      "Enough," says Ines, and hauls the curtains open. A slab of June falls across the ballroom,
      across the armchair, and squarely onto four hundred cream puffs held together with sugar.
      """,
  )

  :colonel_comforts_pip  => Words(
    "the Colonel comforting Pip",
    """
      A colander is sniffing under the desk. "My quest ran away," it says. The Colonel passes down
      his handkerchief. "At least you charged," he tells it. "I've been drawn up in front of mine
      for forty-one years."
      """,
  )

  :odile_shuts_curtains  => Words(
    "Odile shutting the curtains",
    """
      Odile, who has had the sun in her eyes for four minutes, rises and shuts the curtains. She
      looks around for objections. Nobody has ever had one, so she goes back to her chair and rests
      her eyes, missing nothing.
      """,
  )

  :colonel_cuts_roses    => Words(
    "the Colonel sabering roses for Odile",
    """
      The Colonel draws his saber and, with six beautiful strokes, cuts Odile a bunch of somebody
      else's roses. He needs both hands to present them, so he sticks the saber in the flower bed,
      and never thinks of it again.
      """,
  )

  :teddy_rehearses       => Words(
    "Teddy rehearsing his speech",
    """
      Teddy, one hand clamped over the ring in his pocket, delivers his speech to your dirty pans.
      It is short and kind and rather good. You have to pretend there's an onion.
      """,
  )

  :colonel_reads_letter  => Words(
    "the Colonel burning his letter",
    """
      The Colonel reads his letter over in what he believes is a murmur. "My dear Odile. I have
      loved you since the regatta. I only do the thing with the saber because you once said it was
      dashing." He nods, and feeds it to the grate. "Next wedding," he says.
      """,
  )

  :caramel_softens       => Words(
    "the caramel giving way",
    """
      The tower has begun to shine. A bead of caramel gathers on its sunny side and runs all the way
      down, and from somewhere deep within comes a small, relaxed tick. No shade will mend that now.
      Very slightly, it starts to lean.
      """,
  )

  :dog_hides             => Words(
    "Admiral creeping under the table",
    """
      Admiral walks twice around one leg of the tower's table, trailing his lead, and vanishes under
      the cloth. There is a sigh, and then a snore. He has forgotten to bring in his tail.
      """,
  )

  :rainbow_rises         => Words(
    "the rainbow in the fountain",
    """
      The sun clears the cedar and strikes the fountain, and a rainbow stands up out of the spray,
      so bright and so near that you could hang a coat on it. It is the best light that anyone will
      see all year.
      """,
  )

  :ines_gets_her_shot    => Words(
    "Ines getting her picture",
    """
      Ines says something reverent in Portuguese, and lies down in the wet grass with her camera.
      She has forgotten that the house has curtains.
      """,
  )

  :couple_in_rainbow     => Words(
    "the old couple under the rainbow",
    """
      Odile and the Colonel stroll through the rainbow, arguing about what to call the boat. The
      shutter clicks once. Ines doesn't even check it.
      """,
  )

  :teddy_sings           => Words(
    "Teddy serenading the barrels",
    """
      Teddy has his arm around a barrel and is singing it the school song. He stops to tell it that
      it's the only one who has never let anybody down.
      """,
  )

  :colonel_finds_shards  => Words(
    "the Colonel finding the shards",
    """
      The Colonel comes for his magnum and finds it spread over several square yards. He observes a
      short silence. "I promised her a salute," he says, fingering his saber. "I shall have to take
      the top off something else."
      """,
  )

  :colonel_takes_magnum  => Words(
    "the Colonel collecting a hot magnum",
    """
      The Colonel picks up his magnum, says "Ha!" and shifts it to the other hand. It has had forty
      minutes of sun. The cork creaks like a ship.
      """,
  )

  :colonel_takes_bucket  => Words(
    "the Colonel collecting the ice bucket",
    """
      "Iced! Somebody here has been properly trained." The Colonel bears off the magnum, bucket and
      all. It is a very old bucket, and a dotted line follows him across the flagstones.
      """,
  )

  :magnum_bursts         => Words(
    "the forgotten magnum saluting by itself",
    """
      Nobody comes for the magnum. It waits as long as it can, and then fires its cork over the
      cedar and into the next parish, harming nothing at all.
      """,
  )

  :colonel_eyes_tower    => Words(
    "the Colonel measuring the tower",
    """
      The Colonel paces off the distance to your tower, looks at the topmost cream puff, and makes a
      small, thoughtful movement of the wrist.
      """,
  )

  :colonel_shakes_magnum => Words(
    "the Colonel jiggling the magnum",
    """
      The Colonel takes up his position, with the hot magnum under his arm like a field gun. He is
      nervous, and jiggles it. You follow the line of the barrel, and wish you hadn't.
      """,
  )

  :bucket_leaks          => Words(
    "the bucket leaking",
    """
      The Colonel sets down the bucket three paces from the tower, and its bottom quietly resigns. A
      sheet of ice water slides out over the polished floor.
      """,
  )
}
