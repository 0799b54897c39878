# Courses Your Results Open

A full-screen terminal program that narrows a university's courses by an applicant's exam results.
