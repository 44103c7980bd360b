Privacy declaration: Bánh Mì Dash
Version 1.3 · Declared on 2026-10-15

This game collects 4 kinds of player data, and shares 2 with other companies.

Approximate location
  Why: Advertising
  Shared with: Sen Media
  Collected from: Teens and adults everywhere

Device ID
  Why: Analytics
  Shared with: Not shared
  Collected from: Everyone

Device ID
  Why: Fraud prevention
  Shared with: Not shared
  Collected from: Teens and adults everywhere

Gameplay activity
  Why: Analytics
  Shared with: Not shared
  Collected from: Everyone

Ad activity
  Why: Advertising
  Shared with: Sen Media
  Collected from: Teens and adults everywhere

Not collected
  Name · Email address · Phone number · Player ID · Friends list · Precise location · Advertising ID · Purchase history · Crash data

Terms
  Children are under 13, teens are 13 to 17, and adults are 18 and over. Other regions are all those outside Vietnam, Europe and the USA. Data is shared if another company gets it for its own use.
Bánh Mì Dash 1.3 – Changes

This is the first release, so there's nothing to compare it with.
Bánh Mì Dash 1.3 – Store answers

Is name collected? No
Is email address collected? No
Is phone number collected? No
Is player ID collected? No
Is friends list collected? No
Is approximate location collected? Yes
Is precise location collected? No
Is advertising ID collected? No
Is device ID collected? Yes
Is gameplay activity collected? Yes
Is ad activity collected? Yes
Is purchase history collected? No
Is crash data collected? No
Is name shared? No
Is email address shared? No
Is phone number shared? No
Is player ID shared? No
Is friends list shared? No
Is approximate location shared? Yes
Is precise location shared? No
Is advertising ID shared? No
Is device ID shared? No
Is gameplay activity shared? No
Is ad activity shared? Yes
Is purchase history shared? No
Is crash data shared? No
Is any data collected from children under 13? Yes
Is data from anyone under 18 used to target ads? No
Is data from players in Europe used to target ads? No
Is data from players in Vietnam shared with a company abroad? No
Privacy declaration: Bánh Mì Dash
Version 1.4 · Declared on 2026-12-03

This game collects 6 kinds of player data, and shares 3 with other companies.

Approximate location
  Why: Advertising
  Shared with: Sen Media
  Collected from: Teens and adults everywhere

Advertising ID
  Why: Advertising
  Shared with: Carp Networks (outside Vietnam)
  Collected from: Teens and adults everywhere

Advertising ID
  Why: Ad targeting
  Shared with: Sen Media
  Collected from: Adults outside Europe

Device ID
  Why: Analytics
  Shared with: Not shared
  Collected from: Everyone

Device ID
  Why: Fraud prevention
  Shared with: Not shared
  Collected from: Teens and adults everywhere

Gameplay activity
  Why: Analytics
  Shared with: Not shared
  Collected from: Everyone

Ad activity
  Why: Advertising
  Shared with: Sen Media
  Collected from: Teens and adults everywhere

Ad activity
  Why: Advertising
  Shared with: Carp Networks (outside Vietnam)
  Collected from: Teens and adults everywhere

Crash data
  Why: Analytics
  Shared with: Not shared
  Collected from: Everyone

Not collected
  Name · Email address · Phone number · Player ID · Friends list · Precise location · Purchase history

Terms
  Children are under 13, teens are 13 to 17, and adults are 18 and over. Other regions are all those outside Vietnam, Europe and the USA. Data is shared if another company gets it for its own use.
Bánh Mì Dash 1.4 – Changes since 1.3

Newly collected
  + Advertising ID for ad targeting, shared with Sen Media
    Adults outside Europe · Sen Ads › Personalized ads
  + Advertising ID for advertising, shared with Carp Networks (outside Vietnam)
    Teens and adults everywhere · Cá Chép Video
  + Crash data for analytics, not shared
    Everyone · Đom Đóm Crashes

Collected differently
  + Ad activity for advertising, shared with Carp Networks (outside Vietnam)
    Teens and adults everywhere · Cá Chép Video

Answers to change in the store
  + Is advertising ID collected?
    From No to Yes
  + Is crash data collected?
    From No to Yes
  + Is advertising ID shared?
    From No to Yes
  + Is data from players in Vietnam shared with a company abroad?
    From No to Yes

Components and options
  + Sen Ads › Personalized ads
    Turned on for adults outside Europe
  + Cá Chép Video
    Turned on for teens and adults everywhere
  + Đom Đóm Crashes
    Turned on for everyone
Bánh Mì Dash 1.4 – Store answers

Is name collected? No
Is email address collected? No
Is phone number collected? No
Is player ID collected? No
Is friends list collected? No
Is approximate location collected? Yes
Is precise location collected? No
Is advertising ID collected? Yes
Is device ID collected? Yes
Is gameplay activity collected? Yes
Is ad activity collected? Yes
Is purchase history collected? No
Is crash data collected? Yes
Is name shared? No
Is email address shared? No
Is phone number shared? No
Is player ID shared? No
Is friends list shared? No
Is approximate location shared? Yes
Is precise location shared? No
Is advertising ID shared? Yes
Is device ID shared? No
Is gameplay activity shared? No
Is ad activity shared? Yes
Is purchase history shared? No
Is crash data shared? No
Is any data collected from children under 13? Yes
Is data from anyone under 18 used to target ads? No
Is data from players in Europe used to target ads? No
Is data from players in Vietnam shared with a company abroad? Yes
Privacy declaration: Bánh Mì Dash
Version 1.5 · Declared on 2027-03-01

This game collects 9 kinds of player data, and shares 4 with other companies.

Email address
  Why: Sign-in
  Shared with: Not shared
  Collected from: Everyone

Player ID
  Why: Sign-in
  Shared with: Not shared
  Collected from: Everyone

Approximate location
  Why: Advertising
  Shared with: Sen Media
  Collected from: Teens and adults everywhere

Precise location
  Why: Ad targeting
  Shared with: Paper Kite Data (outside Vietnam)
  Collected from: Adults in Vietnam

Advertising ID
  Why: Advertising
  Shared with: Floating Market (outside Vietnam)
  Collected from: Teens and adults everywhere

Advertising ID
  Why: Ad targeting
  Shared with: Sen Media
  Collected from: Adults outside Europe

Device ID
  Why: Analytics
  Shared with: Not shared
  Collected from: Everyone

Device ID
  Why: Fraud prevention
  Shared with: Not shared
  Collected from: Teens and adults everywhere

Gameplay activity
  Why: Analytics
  Shared with: Not shared
  Collected from: Everyone

Ad activity
  Why: Advertising
  Shared with: Sen Media
  Collected from: Teens and adults everywhere

Crash data
  Why: Analytics
  Shared with: Not shared
  Collected from: Everyone

Not collected
  Name · Phone number · Friends list · Purchase history

Terms
  Children are under 13, teens are 13 to 17, and adults are 18 and over. Other regions are all those outside Vietnam, Europe and the USA. Data is shared if another company gets it for its own use.
Bánh Mì Dash 1.5 – Changes since 1.4

Newly collected
  + Email address for sign-in, not shared
    Everyone · Cổng Làng ID
  + Player ID for sign-in, not shared
    Everyone · Cổng Làng ID
  + Precise location for ad targeting, shared with Paper Kite Data (outside Vietnam)
    Adults in Vietnam · Chợ Nổi Exchange › Nearby offers

Collected differently
  + Advertising ID for advertising, shared with Floating Market (outside Vietnam)
    Teens and adults everywhere · Chợ Nổi Exchange
  − Advertising ID for advertising, shared with Carp Networks (outside Vietnam)
    Teens and adults everywhere · Cá Chép Video
  − Ad activity for advertising, shared with Carp Networks (outside Vietnam)
    Teens and adults everywhere · Cá Chép Video

Still declared
  = Advertising ID
    No longer collected by Cá Chép Video, but collected by Sen Ads and Chợ Nổi Exchange
  = Ad activity
    No longer collected by Cá Chép Video, but collected by Sen Ads

Answers to change in the store
  + Is email address collected?
    From No to Yes
  + Is player ID collected?
    From No to Yes
  + Is precise location collected?
    From No to Yes
  + Is precise location shared?
    From No to Yes

Components and options
  − Cá Chép Video
    Turned off for teens and adults everywhere
  + Chợ Nổi Exchange
    Turned on for teens and adults everywhere
  + Chợ Nổi Exchange › Nearby offers
    Turned on for adults in Vietnam
  + Sương Mù Replay
    Turned on for everyone
  + Cổng Làng ID
    Turned on for everyone
Bánh Mì Dash 1.5 – Store answers

Is name collected? No
Is email address collected? Yes
Is phone number collected? No
Is player ID collected? Yes
Is friends list collected? No
Is approximate location collected? Yes
Is precise location collected? Yes
Is advertising ID collected? Yes
Is device ID collected? Yes
Is gameplay activity collected? Yes
Is ad activity collected? Yes
Is purchase history collected? No
Is crash data collected? Yes
Is name shared? No
Is email address shared? No
Is phone number shared? No
Is player ID shared? No
Is friends list shared? No
Is approximate location shared? Yes
Is precise location shared? Yes
Is advertising ID shared? Yes
Is device ID shared? No
Is gameplay activity shared? No
Is ad activity shared? Yes
Is purchase history shared? No
Is crash data shared? No
Is any data collected from children under 13? Yes
Is data from anyone under 18 used to target ads? No
Is data from players in Europe used to target ads? No
Is data from players in Vietnam shared with a company abroad? Yes
