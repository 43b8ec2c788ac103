The farm at Kilbrack

My great-grandfather {Patrick Walsh = patrick} took over the farm as a young
man. He married {Bridget Kelly = bridget} in 1885, when he was twenty-five
{patrick married bridget in 1885, aged twenty-five}. She was about five years
younger {bridget about five years younger than patrick}.

Their daughter {Mary Walsh = gran} was my grandmother
{gran daughter of patrick and bridget}. Her brother {John Walsh = john} came
along in 1894, or so the family Bible says {john born 1894}
{john son of patrick and bridget}. Patrick died in 1931 {patrick died 1931}.
