import ../actions { Deed }
import ./words { Words }

pub table deed_words(deed: Deed) -> Words {
  :take_sausage            => Words(
    "pocketing a sausage",
    """
      You slip a sausage into your apron, and close up the gap in the platter.
      """,
  )

  :take_towel              => Words(
    "taking a tea towel",
    """
      You throw a tea towel over your shoulder, and feel more like yourself.
      """,
  )

  :take_ice                => Words(
    "filling the ice bucket",
    """
      You fill a bucket from the ice chest. It was a fine bucket once, under some earlier king.
      """,
  )

  :take_coffee             => Words(
    "pouring a coffee",
    """
      You draw a cup from the urn. It has been stewing since noon, and could wake a statue.
      """,
  )

  :fish_out_ring           => Words(
    "fishing out the ring",
    """
      You roll up a sleeve, reach into the fountain without even looking, and close your hand on the
      wedding ring.
      """,
  )

  :tug_at_dog              => Words(
    "Admiral declining to be pulled",
    """
      You pull. Admiral's skin comes some of the way with you, but the rest of him takes no notice.
      He only works for food.
      """,
  )

  :ice_magnum              => Words(
    "icing the magnum",
    """
      You bed the magnum down in the bucket of ice. The cork, which had been easing out for a look
      around, thinks better of it.
      """,
  )

  :mop_floor               => Words(
    "mopping up the puddle",
    """
      You drop to your knees among the good shoes and mop until the floor squeaks. Nobody notices.
      It is the essence of catering.
      """,
  )

  :fumble_knot             => Words(
    "Admiral slipping your knot",
    """
      You tie Admiral to the nearest solid object. He reverses out of the arrangement and sits on
      your foot. He only stays where Odile puts him.
      """,
  )

  :close_curtains          => Words(
    "closing the curtains",
    """
      With no photographer to stop you, you haul the curtains shut. The ballroom goes back to its
      lovely gloom.
      """,
  )

  :lose_curtain_war        => Words(
    "losing the curtains to Ines",
    """
      You close the curtains. Ines, without looking up from her camera, puts out a hand and opens
      them. You try again, and so does the hand. She doesn't even know that she's doing it, and you
      will never win while she's in the room.
      """,
  )

  :feed_dog                => Words(
    "Admiral absorbing a sausage",
    """
      The sausage ceases to exist. If Admiral is ever at liberty, he will remember who his friends
      are.
      """,
  )

  :lure_dog                => Words(
    "winning Admiral with a sausage",
    """
      The sausage ceases to exist. Admiral looks at your apron, where sausages come from, and falls
      in at your heels. You have a dog now, until you can get him back to his owner.
      """,
  )

  :return_dog              => Words(
    "handing Admiral back to Odile",
    """
      Odile takes the lead between two fingers. "He has been enjoying himself," she says. "I can
      smell it. He will sit on the terrace until he is sorry, and I shall have to supervise."
      """,
  )

  :return_dog_to_couple    => Words(
    "handing Admiral to the old couple",
    """
      "Oh, has he been loose?" says Odile, who would forgive anybody anything. The Colonel takes the
      lead, and tells Admiral that he's going to like the sea.
      """,
  )

  :return_ring             => Words(
    "giving Teddy the ring",
    """
      You drop the ring into Teddy's palm. He looks at you as people look at lifeboats, and buttons
      it into his waistcoat.
      """,
  )

  :return_ring_late        => Words(
    "giving Teddy the ring, too late",
    """
      "Both of them!" says Teddy, gazing at the ring, and gets it into his pocket on the third try.
      He has nothing left to drink about, but he is still extremely drunk.
      """,
  )

  :sober_teddy             => Words(
    "sobering Teddy up",
    """
      Teddy drinks the coffee. His eyes, one after the other, come to the front. He feels the ring
      in his pocket, corks the brandy, and apologizes to you and the furniture.
      """,
  )

  :waste_coffee            => Words(
    "Teddy putting brandy in the coffee",
    """
      "No point being sober without a ring," Teddy explains, and tops up the coffee with brandy.
      """,
  )

  :knight_pip              => Words(
    "knighting Pip",
    """
      "Sir Pip," you say, "I know what you are, and I have a tower that needs guarding." She goes
      white with joy. You dub her on both shoulders with a wooden spoon, and she takes it from you
      and shoulders it.
      """,
  )

  :warn_teddy              => Words(
    "warning Teddy about the ring",
    """
      You tell Teddy just what he's about to do with that ring, and what noise the fountain will
      make. It sounds so like him that he buttons it into his waistcoat at once.
      """,
  )

  :point_out_ring          => Words(
    "pointing Teddy to the fountain",
    """
      "Fountain," you say. "Left of the stone frog." Teddy goes in up to the shoulder and comes out
      with the ring, too happy to ask how you knew.
      """,
  )

  :fail_to_convince_teddy  => Words(
    "Teddy refusing to hope",
    """
      "Don't give me hope," says Teddy. "I'd only drop it." He has given up on the garden. You would
      have to put the ring in his hand.
      """,
  )

  :tell_odile              => Words(
    "telling Odile about the letter",
    """
      You tell Odile what the Colonel writes in the library, regatta and all. For a while she
      watches the middle distance. "The idiot," she says, quite softly. "I shall see to it at half
      past."
      """,
  )

  :tell_odile_late         => Words(
    "telling Odile, too late",
    """
      You tell Odile about the letter. Her hand goes to her collar. "Not now," she says. "Not with
      the vows so close; I should cry in the wrong place. You might have told me before half past."
      """,
  )

  :urge_colonel            => Words(
    "the Colonel refusing to charge",
    """
      You suggest that he simply tell her. "I have been shelled," says the Colonel, "and I preferred
      it. No. If she is ever to hear of it, it will have to be through a leak."
      """,
  )

  :tell_ines               => Words(
    "promising Ines a rainbow",
    """
      "The fountain," you tell Ines. "At 3:47. A rainbow you could hang a coat on." She searches
      your face for signs of a joke, and starts folding her tripod.
      """,
  )

  :tell_ines_late          => Words(
    "telling Ines, too late",
    """
      "A rainbow? At 3:47?" Ines looks at her watch, and at her heap of equipment. "You are a cruel
      person, to tell me this now."
      """,
  )

  :pip_is_guarded          => Words(
    "Pip keeping her own counsel",
    """
      "That isn't a colander," says Pip, of your colander. You ask what it is. "You'd laugh. I only
      tell dogs."
      """,
  )

  :pip_is_sorry            => Words(
    "Pip regretting her quest",
    """
      "He was supposed to be grateful and follow me," says Pip. "If I'd had a proper quest, I
      wouldn't have needed him."
      """,
  )

  :pip_reports             => Words(
    "Pip reporting all well",
    """
      "No dragons," Pip reports. "One wasp. I can't do anything about grown-ups, though. You'll have
      to do those."
      """,
  )

  :odile_is_dry            => Words(
    "Odile on the Colonel's forecasts",
    """
      "I have been to nineteen weddings with that man," says Odile, of the Colonel, "and at each he
      has told me the forecast and shut himself in the library. It is not as though he
      reads."
      """,
  )

  :odile_is_thinking       => Words(
    "Odile composing herself",
    """
      "Do not speak to me," says Odile. "I am revising forty-one years."
      """,
  )

  :couple_is_busy          => Words(
    "the old couple discussing boats",
    """
      "A ketch," says the Colonel. "A sloop," says Odile. They are holding hands, and have no idea
      that you're there.
      """,
  )

  :colonel_explains_salute => Words(
    "the Colonel explaining his salute",
    """
      "At four I take the neck off a magnum with this," says the Colonel, patting his saber.
      "Perfectly safe, so long as the bottle's cold. Call it off? Certainly not. Somebody might be
      watching."
      """,
  )

  :colonel_is_undaunted    => Words(
    "the Colonel vowing to improvise",
    """
      "Bottle or no bottle, there will be a salute," says the Colonel. "It's the only way I have of
      saying a certain thing."
      """,
  )

  :ines_wants_light        => Words(
    "Ines pining for light",
    """
      "Caramel, caramel," says Ines. "A cake is for ten minutes and a photograph is forever. Show me
      one wonderful light anywhere on this property, and I'll leave your curtains alone."
      """,
  )

  :ines_is_busy            => Words(
    "Ines hushing you",
    """
      "Hush," says Ines, from behind the camera. "You're standing in my weather."
      """,
  )

  :teddy_is_fine           => Words(
    "Teddy promising a flourish",
    """
      "Anyone can just hand over a ring," says Teddy. "I thought I'd add a bit of a flourish. Stay
      and watch, I've nearly got it."
      """,
  )

  :teddy_is_frantic        => Words(
    "Teddy insisting that all is well",
    """
      "Lost? Nothing's lost," says Teddy, whose knees are green. "But if a person had been in the
      garden at six minutes past, would he have seen where it came down?"
      """,
  )

  :teddy_is_drunk          => Words(
    "Teddy calling you his best friend",
    """
      Teddy tells you that you're his best friend, and asks your name. It would take the ring and
      some very strong coffee to make a best man of this.
      """,
  )

  :teddy_is_grateful       => Words(
    "Teddy swearing off flourishes",
    """
      "No flourishes," says Teddy, with his hand on his pocket. "I'm just going to hand it over,
      like a coward."
      """,
  )

  :dog_listens             => Words(
    "Admiral hearing you out",
    """
      You explain to Admiral about the hour, and how it keeps happening. He has the face of someone
      who has always known.
      """,
  )
}
