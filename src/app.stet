// The state of the interface, and what the player can do to it.
import ./atlas { Town }

pub data App { town: Town = :taoudenni }
