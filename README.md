# Financial Statement Outliner

A full-screen terminal program that arranges year-end figures into a published statement.
