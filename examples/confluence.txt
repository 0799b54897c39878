# An invented university. Its requirements are typical, but they aren't any real institution's.
university: Confluence University

subjects: English Language, Mathematics, Physics, Chemistry, Biology, Economics, Government
subjects: Literature in English, Civic Education, Agricultural Science, Further Mathematics
subjects: Geography, Commerce, Financial Accounting, Christian Religious Studies, Islamic Studies
subjects: History, Hausa, Igbo, Yoruba, French, Technical Drawing, Computer Studies, Visual Art
subjects: Food and Nutrition, Music

group: a Nigerian language = Hausa, Igbo, Yoruba
group: a religious subject = Christian Religious Studies, Islamic Studies
group: a science = Physics, Chemistry, Biology, Agricultural Science, Further Mathematics
group: a social science = Economics, Government, Geography, Commerce, Civic Education
group: an arts subject = Literature in English, History, French, Visual Art, Music, a Nigerian language, a religious subject

faculty: Agriculture

course: Agricultural Economics
  sittings: 2
  C6: English Language
  C6: Mathematics
  C6: Chemistry
  C6: Biology, Agricultural Science
  C6: Economics, Geography, Physics

course: Animal Science
  sittings: 2
  C6: English Language
  C6: Mathematics
  C6: Chemistry
  C6: Biology, Agricultural Science
  C6: a science, Geography
  E8: Physics, Economics

course: Food Science
  sittings: 2
  C6: English Language
  C6: Mathematics
  C6: Chemistry
  C6: Physics
  C6: Biology, Agricultural Science, Food and Nutrition

faculty: Arts

course: English and Literary Studies
  sittings: 2
  C6: English Language
  C6: Literature in English
  C6: an arts subject
  C6: 2 of any subject

course: History and International Studies
  sittings: 2
  C6: English Language
  C6: History, Government
  C6: 3 of an arts subject, a social science

course: Linguistics and Nigerian Languages
  sittings: 2
  C6: English Language
  C6: a Nigerian language
  C6: 3 of any subject

course: Theatre Arts
  sittings: 2
  C6: English Language
  C6: Literature in English
  C6: 3 of an arts subject, a social science

faculty: Education

course: Biology Education
  sittings: 2
  C6: English Language
  C6: Mathematics
  C6: Biology
  C6: Chemistry
  C6: any subject

course: Guidance and Counselling
  sittings: 2
  C6: English Language
  C6: 4 of any subject
  E8: Mathematics

course: Mathematics Education
  sittings: 2
  C6: English Language
  C6: Mathematics
  C6: Physics, Chemistry, Economics
  C6: 2 of any subject

faculty: Engineering

course: Chemical Engineering
  sittings: 2
  C6: English Language
  C6: Mathematics
  C6: Physics
  B3: Chemistry
  C6: a science, Technical Drawing

course: Civil Engineering
  sittings: 2
  C6: English Language
  C6: Mathematics
  C6: Physics
  C6: Chemistry
  C6: a science, Technical Drawing, Geography

course: Electrical Engineering
  sittings: 1
  C6: English Language
  C6: Mathematics
  C6: Physics
  C6: Chemistry
  C6: Further Mathematics

course: Mechanical Engineering
  sittings: 2
  C6: English Language
  C6: Mathematics
  C6: Physics
  C6: Chemistry
  C6: Further Mathematics, Technical Drawing

faculty: Environmental Sciences

course: Architecture
  sittings: 2
  C6: English Language
  C6: Mathematics
  C6: Physics
  C6: Technical Drawing, Visual Art, Geography
  C6: Chemistry, Economics, Geography, Biology

course: Estate Management
  sittings: 2
  C6: English Language
  C6: Mathematics
  C6: Economics
  C6: Physics, Chemistry
  C6: Geography, Biology, Chemistry, Technical Drawing, Financial Accounting

faculty: Health Sciences

course: Medical Laboratory Science
  sittings: 2
  C6: English Language
  C6: Mathematics
  C6: Physics
  C6: Chemistry
  C6: Biology

course: Medicine and Surgery
  sittings: 1
  C6: English Language
  C6: Mathematics
  B3: Physics
  B3: Chemistry
  B3: Biology

course: Nursing
  sittings: 2
  C6: English Language
  C6: Mathematics
  C6: Physics
  C6: Chemistry
  C6: Biology

course: Pharmacy
  sittings: 1
  C6: English Language
  C6: Mathematics
  C6: Physics
  C6: Chemistry
  C6: Biology

faculty: Law

course: Law
  sittings: 1
  C6: English Language
  C6: Mathematics
  C6: Literature in English
  C6: 2 of an arts subject, a social science

faculty: Management Sciences

course: Accounting
  sittings: 2
  C6: English Language
  C6: Mathematics
  C6: Economics
  C6: Financial Accounting, Commerce
  C6: a social science, Financial Accounting

course: Business Administration
  sittings: 2
  C6: English Language
  C6: Mathematics
  C6: Economics
  C6: 2 of any subject

faculty: Science

course: Biochemistry
  sittings: 2
  C6: English Language
  C6: Mathematics
  C6: Physics
  C6: Chemistry
  C6: Biology

course: Computer Science
  sittings: 2
  C6: English Language
  C6: Mathematics
  C6: Physics
  C6: 2 of a science, Computer Studies, Economics, Geography

course: Microbiology
  sittings: 2
  C6: English Language
  C6: Mathematics
  C6: Chemistry
  C6: Biology
  C6: any subject
  E8: Physics

course: Statistics
  sittings: 2
  C6: English Language
  C4: Mathematics
  C6: 3 of a science, Economics, Geography

faculty: Social Sciences

course: Economics
  sittings: 2
  C6: English Language
  C6: Mathematics
  C6: Economics
  C6: 2 of a social science, an arts subject

course: Mass Communication
  sittings: 2
  C6: English Language
  C6: Mathematics
  C6: Literature in English
  C6: 2 of an arts subject, a social science

course: Political Science
  sittings: 2
  C6: English Language
  C6: Mathematics
  C6: Government, History
  C6: 2 of a social science, an arts subject
