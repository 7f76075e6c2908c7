# Two Summers a Year

A full-screen terminal game about protecting the feeding stops of migrating terns.
