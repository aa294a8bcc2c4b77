import ../house { Room }
import ../turns { Prop }
import ./words { Words }

// These leave out anything that can change, which is a Prop, so that the narrator compares it.
pub table room_description(room: Room) -> Str {
  :library  => """
    Unread books, a writing desk and a small fire. Your coffee urn has been put here, where it won't
    bother anyone.
    """

  :ballroom => """
    On a spindly table stands your tower: four hundred cream puffs, five feet of caramel, three
    nights without sleep. Tall curtains hang on the sunny side of the room.
    """

  :terrace  => """
    Hot flagstones and an iron railing, without an inch of shade.
    """

  :cellar   => """
    Wine racks, barrels, a bottle of plum brandy, and a chest of ice with some buckets beside it.
    """

  :kitchen  => """
    Every pan that you own is dirty. There is a platter of sausages on the counter, and a stack of
    tea towels by the sink.
    """

  :garden   => """
    Roses, a great cedar, and a fountain with a stone frog in it.
    """
}

pub table prop_words(prop: Prop) -> Words {
  :dog_tied      => Words("Admiral tied up", "Admiral is tied to the railing.")
  :warm_magnum   => Words("the magnum in the sun", "The magnum stands in the sun.")
  :iced_magnum   => Words("the magnum on ice", "The magnum is on ice.")
  :shards        => Words("the broken glass", "The magnum lies in shards.")
  :empty_magnum  => Words("the empty magnum", "The magnum stands empty.")
  :sunlight      => Words("the sun on the tower", "The sun is on the tower.")
  :sagging_tower => Words("the tower leaning", "The tower is leaning.")
  :tail          => Words("a tail sticking out", "A tail sticks out from under the table.")
  :puddle        => Words("the puddle", "The floor is wet.")
  :drunk_teddy   => Words("Teddy swaying", "Teddy is swaying.")
}
