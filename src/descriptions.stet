// What a TIFF's first page says about the whole stack, in ImageJ's or OME's description.
import ./dimensions { Dimensions }
import ./imagej
import ./ome
import ./tiff_tags { Directory, TagReader }

pub type Descriptions { imagej: List<imagej.Counts>, ome: Dimensions? }

pub fn Descriptions.read(tags: TagReader, first_page: Directory) -> Descriptions {
  Descriptions {
    imagej: tags.parse_texts(first_page, :description, imagej.counts_in),
    ome: tags.parse_texts(first_page, :description, ome.dimensions_in).first(),
  }
}

// Whether the file's pages hold several colors, or several planes at several times.
pub fn Descriptions.is_hyperstack(self, page_count: Size) -> Bool {
  if @imagej.any(counts => counts.dimensions.is_hyperstack()) { return true }

  // With no more pages than times, an OME stack's other colors or planes may be in other files.
  @ome is some(stated) and stated.is_hyperstack() and page_count > stated.times
}

// How many images ImageJ says that there are, which may be more than have a directory.
pub fn Descriptions.image_count(self) -> Int { @imagej.map(counts => counts.images).max() else 1 }
