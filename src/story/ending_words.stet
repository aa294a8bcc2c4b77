import ../endings { Fall, Fate }
import ./words { Words }

pub table fall_words(fall: Fall) -> Words {
  :dog_bolts => Words(
    "Admiral bolting with the table",
    """
      Something wakes beneath the tablecloth. Admiral leaves at a speed that nobody knew he had in
      him, and the table leg, to which he has wound himself, leaves too. The tower stays up a moment
      longer, out of habit. Then four hundred cream puffs come down like applause.
      """,
  )

  :dog_leaps => Words(
    "Admiral toppling you into the tower",
    """
      You take your place beside the tower, and so does your dog. To Admiral a gong has only ever
      meant dinner, and dinner lives in your apron. Sixty pounds of faith hit you behind the knees.
      You had always wondered what the tower looked like from inside.
      """,
  )

  :cork      => Words(
    "the hot magnum's cork felling the tower",
    """
      The bride and groom come in. The Colonel glances at Odile and raises his saber, but the magnum
      has been in the sun since ten past, and doesn't wait. The cork crosses the ballroom with a
      noise like a slammed door and removes one cream puff from the bottom row. It turns out to have
      been the important one.
      """,
  )

  :saber     => Words(
    "the Colonel beheading the tower",
    """
      The bride and groom come in. The Colonel, having no bottle, glances at Odile and announces
      that he will take the topmost puff off the tower without disturbing the rest. It is a superb
      stroke. The topmost puff is the only one that he doesn't disturb.
      """,
  )

  :teddy     => Words(
    "a drunken Teddy leaning on the tower",
    """
      All goes well as far as "Who has the ring?" Teddy comes forward by a curved route, smelling of
      plums. "Funny story," he says, and to tell it at his ease he leans one elbow on the nearest
      piece of furniture. It is not furniture.
      """,
  )

  :puddle    => Words(
    "Ines skating into the tower",
    """
      The cold magnum opens with a sigh. The ring is produced. You have actually begun to smile when
      Ines says "Just one of everybody," and steps back, and back, into what has leaked from the ice
      bucket. She gets eleven frames on the way through the tower. They're very good.
      """,
  )

  :sun       => Words(
    "the sunstruck tower bowing to the floor",
    """
      Nobody touches it. Nobody is anywhere near it. But it has had too much sun, from the curtains
      that Odile wasn't there to shut. The vows are said, and the tower, soft to its heart, turns
      toward the happy couple and slowly bows, all the way to the floor.
      """,
  )
}

pub const standing_words = Words(
  "the tower standing",
  """
      The bride and groom come in. The ring is produced; the vows are said. You look under the
      table, and at the Colonel, the best man, the floor. You look at the tower, and it looks back:
      five feet of gold, perfectly still. The bride reaches up and breaks off the topmost puff, and
      the caramel cracks like a starting pistol. Over the door, the clock does something that you
      had stopped believing in. It says one minute past four.
      """,
)

pub table fate_words(fate: Fate) -> Words {
  :pip_honored    => Words(
    "Sir Pip getting her due",
    """
      The second puff goes to Sir Pip, for services to the tower. She eats it without lowering her
      spoon.
      """,
  )

  :pip_overlooked => Words(
    "Pip sitting alone",
    """
      Pip sits on the stairs with the colander in her lap. It looks just like a colander.
      """,
  )

  :couple_dances  => Words(
    "the old couple dancing",
    """
      Odile and the Colonel are dancing, though the band hasn't started. It is going to be a sloop.
      """,
  )

  :couple_parts   => Words(
    "the Colonel letting Odile go",
    """
      The Colonel tells Odile that it looks like keeping fine. She agrees that it does, and goes to
      see about her taxi.
      """,
  )

  :ines_triumphs  => Words(
    "Ines treasuring her rainbow",
    """
      Ines shows you the back of her camera, shielding it like a match. It is the best thing that
      she will ever do.
      """,
  )

  :ines_makes_do  => Words(
    "Ines making do",
    """
      Ines has six hundred pictures of people in a dim room. She thinks that she may go into
      dentistry.
      """,
  )
}
