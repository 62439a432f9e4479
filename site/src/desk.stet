// What the player is looking at. None of it is saved, or affects the game.
import ./rules/finds { Specimen }

pub var open_plate: Specimen? = none

pub fn show_plate(specimen: Specimen?) { @open_plate = specimen }
