// Why a pixel with no photograph under it has no share of one.

part of grayview

proof fn text_has_no_share(page: Page, scale: Scale, pitch: Int, x: Int, y: Int) {
  spec reduced = Reduced.of(page.rows(), scale)

  require page.shows(scale, x, y), page.is_text_under(scale, x, y)

  claim shares.share_at(page.photos, reduced, pitch, x, y) == 0
}
