// The catalog of components. Every product and company in it is made up.
import json { Json }
import ./practice { Kind, Partner, Practice, Purpose }

pub table Category | label: Str {
  advertising      | "Advertising"
  analytics        | "Analytics"
  sign_in          | "Sign-in"
  other            | "Other"
  studio           | "Studio"
}

pub Category is Json

pub table CatalogComponent | label: Str           | category: Category | core: CatalogFeature | summary: Str {
  sen                      | "Sen Ads"            | :advertising       | :sen                 | "Banners, and ads between levels"
  ca_chep                  | "Cá Chép Video"      | :advertising       | :ca_chep             | "Videos that players watch for a reward"
  cho_noi                  | "Chợ Nổi Exchange"   | :advertising       | :cho_noi             | "Auctions each ad slot to the top bidder"
  sao_la                   | "Sao La Playables"   | :advertising       | :sao_la              | "Playable previews of other games"
  tre                      | "Tre Metrics"        | :analytics         | :tre                 | "Retention, funnels and level difficulty"
  dom_dom                  | "Đom Đóm Crashes"    | :analytics         | :dom_dom             | "Crash reports from players' phones"
  la_ban                   | "La Bàn Attribution" | :analytics         | :la_ban              | "Finds which campaign led to an install"
  suong_mu                 | "Sương Mù Replay"    | :analytics         | :suong_mu            | "Replays of players' sessions"
  cong_lang                | "Cổng Làng ID"       | :sign_in           | :cong_lang           | "Accounts by email or phone"
  ban_be                   | "Bạn Bè Connect"     | :sign_in           | :ban_be              | "Sign-in through a social network"
  khach                    | "Khách Pass"         | :sign_in           | :khach               | "Guest accounts, with nothing to type"
  own_code                 | "Our own code"       | :studio            | :own_code            | "Whatever the game collects by itself"
}

pub table CatalogFeature | component: CatalogComponent | label: Str {
  sen                    | :sen                        | "Showing ads"
  sen_personalized       | :sen                        | "Personalized ads"
  ca_chep                | :ca_chep                    | "Rewarded videos"
  ca_chep_spenders       | :ca_chep                    | "Offers for spenders"
  cho_noi                | :cho_noi                    | "Ad auctions"
  cho_noi_nearby         | :cho_noi                    | "Nearby offers"
  cho_noi_open_bidding   | :cho_noi                    | "Open bidding"
  sao_la                 | :sao_la                     | "Playable ads"
  tre                    | :tre                        | "Play statistics"
  tre_revenue            | :tre                        | "Revenue reports"
  tre_benchmarks         | :tre                        | "Industry benchmarks"
  dom_dom                | :dom_dom                    | "Crash reports"
  dom_dom_accounts       | :dom_dom                    | "Crashes by account"
  la_ban                 | :la_ban                     | "Install tracking"
  la_ban_lookalikes      | :la_ban                     | "Lookalike campaigns"
  suong_mu               | :suong_mu                   | "Session replays"
  cong_lang              | :cong_lang                  | "Email sign-in"
  cong_lang_sms          | :cong_lang                  | "Sign-in by SMS"
  ban_be                 | :ban_be                     | "Social sign-in"
  ban_be_leaderboard     | :ban_be                     | "Friends leaderboard"
  khach                  | :khach                      | "Guest accounts"
  khach_cloud_saves      | :khach                      | "Cloud saves"
  own_code               | :own_code                   | "The game itself"
}

pub CatalogComponent is Json
pub CatalogFeature is Json

claim every component: CatalogComponent { component.core.component == component }

pub fn CatalogComponent.features(self) -> List<CatalogFeature> {
  CatalogFeature.all.filter(it => it.component == self)
}

const sen_media = Partner { name: "Sen Media", is_abroad: false }
const tre_labs = Partner { name: "Tre Labs", is_abroad: false }
const bo_cau = Partner { name: "Bồ Câu SMS", is_abroad: false }
const ban_be_social = Partner { name: "Bạn Bè Social", is_abroad: false }
const carp = Partner { name: "Carp Networks", is_abroad: true }
const floating_market = Partner { name: "Floating Market", is_abroad: true }
const paper_kite = Partner { name: "Paper Kite Data", is_abroad: true }
const needle = Partner { name: "Needle North", is_abroad: true }

fn kept(kind: Kind, purpose: Purpose) -> Practice { Practice { kind, purpose, partner: none } }

fn shared(kind: Kind, purpose: Purpose, partner: Partner) -> Practice {
  Practice { kind, purpose, partner }
}

// What a feature is recorded as doing. None means that nobody knows, and not that it does nothing.
pub fn CatalogFeature.catalog_record(self) -> List<Practice>? {
  claim if result is some(practices) { not practices.is_empty() }

  match self {
    :sen => [
      shared(:ad_activity, :advertising, sen_media),
      shared(:rough_location, :advertising, sen_media),
      kept(:device_id, :security),
    ]
    :sen_personalized => [shared(:ad_id, :targeting, sen_media)]
    :ca_chep => [shared(:ad_activity, :advertising, carp), shared(:ad_id, :advertising, carp)]
    :ca_chep_spenders => [shared(:purchases, :targeting, carp)]
    :cho_noi => [
      shared(:ad_id, :advertising, floating_market),
      shared(:rough_location, :advertising, sen_media),
    ]
    :cho_noi_nearby => [shared(:precise_location, :targeting, paper_kite)]
    :tre => [kept(:gameplay, :analytics), kept(:device_id, :analytics)]
    :tre_revenue => [kept(:purchases, :analytics)]
    :tre_benchmarks => [shared(:gameplay, :analytics, tre_labs)]
    :dom_dom => [kept(:crashes, :analytics), kept(:device_id, :analytics)]
    :dom_dom_accounts => [kept(:player_id, :analytics)]
    :la_ban => [shared(:ad_id, :analytics, needle), kept(:device_id, :security)]
    :la_ban_lookalikes => [shared(:purchases, :targeting, needle)]
    :cong_lang => [kept(:email, :accounts), kept(:player_id, :accounts)]
    :cong_lang_sms => [shared(:phone, :accounts, bo_cau)]
    :ban_be => [kept(:real_name, :accounts), shared(:player_id, :accounts, ban_be_social)]
    :ban_be_leaderboard => [kept(:friends, :features), shared(:gameplay, :features, ban_be_social)]
    :khach => [kept(:player_id, :accounts), kept(:device_id, :accounts)]
    :khach_cloud_saves => [kept(:gameplay, :features)]
    :cho_noi_open_bidding | :sao_la | :suong_mu | :own_code => none
  }
}

// Those that its records share with.
pub fn companies() -> List<Partner> {
  CatalogFeature.all
    .flat_map(feature => feature.catalog_record() else [])
    .filter_map(it => it.partner)
}

test "a component's core is listed before its options" (component: CatalogComponent) {
  expect component.features().first() == component.core
}
