// The months of the Islamic calendar. The app only names them, and never works out when one begins.

pub table Month    | title: Str {
  muharram         | "Muharram"
  safar            | "Safar"
  rabi_al_awwal    | "Rabi al-Awwal"
  rabi_al_thani    | "Rabi al-Thani"
  jumada_al_ula    | "Jumada al-Ula"
  jumada_al_akhira | "Jumada al-Akhira"
  rajab            | "Rajab"
  shaban           | "Sha’ban"
  ramadan          | "Ramadan"
  shawwal          | "Shawwal"
  dhu_al_qada      | "Dhu al-Qa’da"
  dhu_al_hijja     | "Dhu al-Hijja"
}

pub fn Month.previous(self) -> Month { Month.all[(Int(self) + 11) % 12] }

expect Month.ramadan.previous() is :shaban
expect Month.muharram.previous() is :dhu_al_hijja
