// A triangle as it was pasted, and the examples that come with the page.
import ./layout { Layout }

pub data Source { title: Text, note: Text = "", text: Text, layout: Layout }

pub fn Source.is_example(self) -> Bool { examples.has(self) }

const labeled = Layout { has_header: true, has_years: true, has_decimal_comma: false }

pub const examples: List<Source> = [
  Source {
    title: "Harbor Physicians Mutual",
    note: "An invented example. One birth injury claim from 2021 settled for $1.5 million at age 4.",
    text: """
      Claim year,Premium,1,2,3,4,5,6,7,8
      2019,$5000000,$212400,$781900,$1624300,$2451800,$3049200,$3427600,$3622900,$3717100
      2020,$5300000,$238100,$842600,$1803500,$2660200,$3351900,$3730700,$3969500
      2021,$5700000,$225700,$869300,$1790800,$4186400,$5052500,$5602500
      2022,$6100000,$271900,$951200,$2054600,$3123000,$3856900
      2023,$6400000,$264300,$1012800,$2076200,$3072800
      2024,$6800000,$302600,$1074200,$2298800
      2025,$7200000,$318500,$1191200
      2026,$7600000,$341800
      """,
    layout: labeled,
  },
  Source {
    title: "A small mutual with patchy records",
    note: "An invented example. Its early records were lost, and only 2026 shows a payment at age 1.",
    text: """
      Claim year,1,2,3,4,5,6
      2021,,,£188000,£301500,£362000,£383500
      2022,,£92500,£214000,£330000,£409500
      2023,£0,£71000,£176500,£291000
      2024,£0,£118000,£251500
      2025,£0,£104500
      2026,£12000
      """,
    layout: labeled,
  },
  Source {
    title: "Taylor and Ashe's textbook triangle",
    note: "From their 1983 paper. Actuaries use it to check their tools, and get 18,680,856.",
    text: """
      Claim year,1,2,3,4,5,6,7,8,9,10
      Year 1,357848,1124788,1735330,2218270,2745596,3319994,3466336,3606286,3833515,3901463
      Year 2,352118,1236139,2170033,3353322,3799067,4120063,4647867,4914039,5339085
      Year 3,290507,1292306,2218525,3235179,3985995,4132918,4628910,4909315
      Year 4,310608,1418858,2195047,3757447,4029929,4381982,4588268
      Year 5,443160,1136350,2128333,2897821,3402672,3873311
      Year 6,396132,1333217,2180715,2985752,3691712
      Year 7,440832,1288463,2419861,3483130
      Year 8,359480,1421128,2864498
      Year 9,376686,1363294
      Year 10,344014
      """,
    layout: labeled,
  },
]
