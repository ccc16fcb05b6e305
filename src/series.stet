// The shoes that differ only in size. A range of failures or of moves stays within one series.
import ./catalog { Shoe }

pub data Series { style: Text, factory: Text, width: Text, scale: Text }

pub fn of(shoe: Shoe) -> Series {
  Series { style: shoe.style, factory: shoe.factory, width: shoe.width, scale: shoe.scale }
}

pub fn Series.shoe(self, size: Str) -> Shoe {
  Shoe { style: @style, factory: @factory, scale: @scale, size, width: @width }
}
