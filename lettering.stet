// Builds large terminal banners from fonts of multiline letters.

pub module
