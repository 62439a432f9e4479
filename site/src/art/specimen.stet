// One drawing of each specimen serves for both the map and its plate.
import ../rules/finds { Specimen }
import ./animals
import ./ink { ink }
import ./plants

pub view SpecimenDrawing(specimen: Specimen) {
  <g
    data-specimen={specimen}
    stroke={ink}
    stroke-width="0.8"
    stroke-linejoin="round"
    stroke-linecap="round"
  >
    match specimen {
      :acacia => <plants.Acacia/>
      :hoopoe => <animals.Hoopoe/>
      :scarab => <animals.Scarab/>
      :halfa => <plants.Halfa/>
      :flax => <plants.Flax/>
      :poppy => <plants.Poppy/>
      :sedge => <plants.Sedge/>
      :toad => <animals.Toad/>
      :snail => <animals.Snail/>
      :ibis => <animals.Ibis/>
      :tamarisk => <plants.Tamarisk/>
    }
  </g>
}
