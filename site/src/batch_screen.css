/* A repeat's page has two parts, each with sections of its own. */
.part h2 { font-size: 1.8rem }
.together { --gap: 1.5rem }
